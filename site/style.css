@import "stet/look";
@import "./download-page.css";

@palette { color: #23606e; gray: cool }

/* The exported page has only the browser's own styles under it, so its preview sheds the look's. */
:where(.dl-page *), :where(.dl-page *)::before, :where(.dl-page *)::after { all: revert; }
