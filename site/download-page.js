// Shows the parts of the page that were prepared for this visitor's machine.
(function () {
  const agent = navigator.userAgent;
  let hasChosen = false;

  function show(machine) {
    for (const part of document.querySelectorAll("[data-for]")) {
      part.hidden = part.dataset.for !== machine;
    }
  }

  // A tablet that asks for desktop sites poses as a Mac or as Linux, but has a touch screen.
  function findSystem() {
    const hasTouch = navigator.maxTouchPoints > 1;
    if (/CrOS|BSD|Xbox|Windows Phone/.test(agent)) return "unknown";
    if (/OpenHarmony/.test(agent)) return "harmony";
    if (/Android/.test(agent)) return "android";
    if (/iPhone|iPad|iPod/.test(agent)) return "ios";
    if (/Macintosh/.test(agent)) return hasTouch ? "ios" : "macos";
    if (/Windows NT/.test(agent)) return "windows";
    return /Linux/.test(agent) && !hasTouch ? "linux" : "unknown";
  }

  // Browsers write "Intel", "x64" or "x86_64" whatever they run on, so those aren't believed.
  async function findProcessor() {
    if (/loongarch64/.test(agent)) return "loong64";
    if (/riscv64/.test(agent)) return "riscv64";
    if (/aarch64/.test(agent)) return "arm64";
    if (/mips|sw_64|ppc/.test(agent) || !navigator.userAgentData) return null;
    const hints = await navigator.userAgentData.getHighEntropyValues(["architecture", "bitness"]);
    const processors = { "x86 64": "x64", "x86 32": "x86", "arm 64": "arm64", "arm 32": "arm32" };
    return processors[hints.architecture + " " + hints.bitness];
  }

  document.addEventListener("click", (event) => {
    const choice = event.target.closest("[data-choose]");
    if (!choice) return;
    hasChosen = true;
    show(choice.dataset.choose);

    // The button that was pressed may now be hidden, and the new card may be off the screen.
    const block = choice.closest("section");
    block.tabIndex = -1;
    block.focus({ preventScroll: true });
    if (block.getBoundingClientRect().top < 0) block.scrollIntoView();
  });

  document.getElementById("needs-script").remove();
  const system = findSystem();
  show(system);
  findProcessor()
    .catch(() => null)
    .then((processor) => {
      const machine = system + "_" + processor;
      if (!hasChosen && document.querySelector(`[data-for="${machine}"]`)) show(machine);
    });
})();
