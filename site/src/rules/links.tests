fn link(address: Str, path: Str) -> Text {
  base = Base.parse(address) else return "refused"
  "{base.link_to(path)}"
}

test "a path is encoded, and joined to the mirror's address" {
  expect link(" https://m.example/app ", "1.0/a b#+砚.zip")
    == "https://m.example/app/1.0/a%20b%23%2B%E7%A0%9A.zip"
  expect link("/app/", "a.zip") == "/app/a.zip"
  expect link("", "a.zip") == "a.zip"
}

test "a path that's already rooted stays so" {
  expect link("https://m.example/app", "/app/a.zip") == "https://m.example/app/a.zip"
  expect link("https://m.example/app", "http://other.example/a.zip") == "http://other.example/a.zip"
}

test "the address takes the place of the listed folder, once" {
  base = Base.beside_the_files()
  expect "{base.listed_as("app/").link_to("app/app/a.zip")}" == "app/a.zip"
  expect "{base.listed_as("app/").link_to("app//1/a.zip")}" == "1/a.zip"
  expect "{base.listed_as("/").link_to("/1/a.zip")}" == "1/a.zip"
}

test "a path in the listed folder is never taken for a whole address" {
  base = Base.parse("https://m.example/my app") else panic("it's an address")
  expect "{base.listed_as("app/").link_to("app/http://other.example/a.zip")}"
    == "https://m.example/my%20app/http%3A//other.example/a.zip"
}

test "neither a name nor an address can smuggle in a script" {
  expect link("", "javascript:alert(1)") == "javascript%3Aalert%281%29"
  expect link(
    each("javascript:alert(1)//", "m.example/app", "//m.example", "https://", "/app?x"),
    "a.zip",
  ) == "refused"
}

test "any path makes a link" (address: Text, path: Text) {
  _ = link("{each("", "/", "https://")}{address}", "{each("", "/", "https://")}{path}")
}
