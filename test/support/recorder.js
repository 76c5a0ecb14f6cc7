// Runs in the page, and records all that reaches the audio destination. Chromium renders the page's
// real graph of nodes, but offline, and in step with a clock that only `recorder.wait` moves. So a
// slow machine records the same sound as a fast one.
(() => {
  const rate = 48_000; // Not the synthesizer's own, as on most devices.
  const framesPerTick = 384;
  const mostSeconds = 20;
  const faintest = 0.001;

  const letPageRun = () => scheduler.postTask(() => {});
  const timers = new Map();
  let now = 5000, lastId = 0, context;

  performance.now = () => now;
  window.clearTimeout = (id) => timers.delete(id);
  window.setTimeout = (run, delay = 0, ...args) => {
    timers.set(++lastId, { run: () => run(...args), due: now + delay });
    return lastId;
  };

  // As in the strictest browsers, it stays suspended until the page resumes it.
  window.AudioContext = class extends OfflineAudioContext {
    #isRunning = false;
    #frames = 0;
    #rendered;

    constructor() {
      super(1, mostSeconds * rate, rate);
      context = this;
    }

    get state() { return this.#isRunning ? "running" : "suspended"; }

    async resume() { this.#isRunning = true; }

    async tick() {
      if (!this.#isRunning) return;
      this.#frames += framesPerTick;
      const paused = super.suspend((this.#frames - 1) / rate); // That's rounded up to a block.
      this.render();
      await paused;
    }

    render() {
      if (this.#rendered) super.resume();
      return (this.#rendered ??= this.startRendering());
    }
  };

  // While the page is stalled, the sound goes on but no timer runs.
  async function wait(seconds, { isStalled = false } = {}) {
    for (const end = now + 1000 * seconds; now < end; ) {
      await context?.tick();
      now += (1000 * framesPerTick) / rate;
      for (const [id, timer] of [...timers]) {
        if (!isStalled && timer.due <= now && timers.delete(id)) timer.run();
      }

      await letPageRun();
    }
  }

  // The page's timers have to run for it to open.
  async function press(label) {
    await controls.opened(() => wait(0.01));
    await controls.press(label);
    await letPageRun();
  }

  // Ends the recording.
  const finish = async () => (context ? (await context.render()).getChannelData(0) : []);

  // Ends it, and describes each stretch of sound between silences.
  async function sounds() {
    const samples = await finish();
    const stretches = [];
    samples.forEach((sample, at) => {
      if (Math.abs(sample) < faintest) return;
      if (!stretches.length || at - stretches.at(-1).last > 0.02 * rate) {
        stretches.push({ first: at, peak: 0 });
      }

      const stretch = stretches.at(-1);
      stretch.last = at;
      stretch.peak = Math.max(stretch.peak, Math.abs(sample));
    });

    return stretches.map(({ first, last, peak }) => {
      // Most of a note's overtones have died away by its second half. What's left of them can
      // wobble about zero, so a rise only counts after a real dip.
      const rises = [];
      let hasDipped = false;
      for (let at = (first + last) >> 1; at < last; at++) {
        if (hasDipped && samples[at] >= 0) rises.push(at);
        hasDipped = samples[at] < (hasDipped ? 0 : -faintest);
      }

      const hertz = ((rises.length - 1) * rate) / (rises.at(-1) - rises[0]);
      return { start: first / rate, seconds: (last - first) / rate, peak, hertz };
    });
  }

  window.recorder = { press, wait, finish, sounds };
})();
