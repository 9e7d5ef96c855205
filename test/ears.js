// listening.py puts this in the page before it loads, to hear what it plays.
(() => {
  // While we listen, the page's clock is ours, so that a busy machine can't move a clap. Each timer
  // is a little late, as real ones are.
  const lateness = [3, 21, 0, 12, 30]; // milliseconds
  const real = {
    now: performance.now.bind(performance),
    set: setTimeout.bind(window),
    clear: clearTimeout.bind(window),
  };
  const timers = new Map();
  let now = null, timerCount = 0;

  performance.now = () => now ?? real.now();
  window.clearTimeout = id => timers.delete(id) || real.clear(id);
  window.setTimeout = (run, delay, ...rest) => {
    if (now === null || !delay) return real.set(run, delay, ...rest);
    timerCount += 1;
    timers.set(-timerCount, { at: now + delay + lateness[timerCount % lateness.length], run: () => run(...rest) });
    return -timerCount;
  };

  window.stopClock = () => { now = real.now(); };
  window.letPass = async seconds => {
    const end = now + seconds * 1000;
    for (;;) {
      await new Promise(done => requestAnimationFrame(() => real.set(done)));
      const [id, timer] = [...timers].sort((one, other) => one[1].at - other[1].at)[0] ?? [];
      if (!timer || timer.at > end) break;
      timers.delete(id);
      now = timer.at;
      timer.run();
    }

    now = end;
  };

  // The browser renders the page's sound into memory. Each clap is moved to a slot of its own, so
  // that two on one beat can be measured apart.
  const rate = 24_000, slotSeconds = 0.5, slotCount = 60;
  const starts = [];
  let speaker;

  window.AudioContext = class extends OfflineAudioContext {
    constructor() {
      super(2, slotCount * slotSeconds * rate, rate);
      this.madeAt = now;
      speaker = this;
    }

    get currentTime() { return (now - this.madeAt) / 1000; }
    async resume() {}
  };

  const start = AudioBufferSourceNode.prototype.start;
  AudioBufferSourceNode.prototype.start = function (when = 0) {
    if (starts.length === slotCount) throw new Error("there are too many claps to record");
    start.call(this, starts.length * slotSeconds);
    starts.push(Math.max(when, speaker.currentTime));
  };

  // Returns when each sound began, and how much energy reached each ear.
  window.heard = async () => {
    const recording = await speaker.startRendering();
    return starts.map((at, slot) => {
      const [left, right] = [0, 1].map(ear => recording
        .getChannelData(ear)
        .subarray(slot * slotSeconds * rate, (slot + 1) * slotSeconds * rate)
        .reduce((energy, sample) => energy + sample * sample, 0));
      return { at, left, right };
    }).filter(sound => sound.left + sound.right > 0);
  };
})();
