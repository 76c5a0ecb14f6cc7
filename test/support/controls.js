// Runs in every tab, ahead of the page, and works its controls by their labels.
(() => {
  const realSetTimeout = setTimeout; // recorder.js replaces it.
  const wait = (seconds) => new Promise((resolve) => realSetTimeout(resolve, 1000 * seconds));

  // The page takes a link's song out of the address once it has opened it.
  async function opened(meanwhile = () => {}) {
    while (location.hash || !document.querySelector("button")) await wait(0.01).then(meanwhile);
  }

  async function find(label) {
    await opened();
    const all = [...document.querySelectorAll("button, input")];
    return all.find((it) => (it.ariaLabel ?? (it.labels[0] ?? it).textContent.trim()) === label);
  }

  const press = async (label) => (await find(label)).click();

  async function pressOnceShown(label) {
    for (let tries = 0; tries < 200 && !(await find(label)); tries++) await wait(0.1);
    await press(label);
  }

  window.controls = { wait, opened, find, press, pressOnceShown };
})();
