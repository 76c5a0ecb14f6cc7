// Runs in the page, and uses its controls on the real clock.
(() => {
  const wait = (seconds) => new Promise((resolve) => setTimeout(resolve, 1000 * seconds));

  // The page takes a link's song out of the address once it has opened it.
  async function find(label) {
    while (location.hash || !document.querySelector("button")) await wait(0.01);
    const all = [...document.querySelectorAll("button, input")];
    return all.find((it) => (it.ariaLabel ?? (it.labels[0] ?? it).textContent.trim()) === label);
  }

  window.controls = { find, wait };
})();
