// Runs in the browser, before the page. It gives the page a clock that moves only when a script
// waits, luck that's the same on every run, and an AudioContext that records. So a slow machine hears
// the same sound. The function is sent as text, so it can use nothing from outside itself.
export function simulate(sampleRate) {
  let longestRecording = 60;

  let now = 0;
  let lastTimer = 0;
  const timers = new Map();
  performance.now = () => now;
  window.setTimeout = (run, delay = 0) => {
    timers.set(++lastTimer, { run, due: now + delay });
    return lastTimer;
  };
  window.clearTimeout = id => timers.delete(id);

  // The page gets no frames, as in a hidden tab.
  const nextFrame = requestAnimationFrame.bind(window);
  window.requestAnimationFrame = () => 0;

  let luck = 1;
  crypto.getRandomValues = array => {
    const bytes = new Uint8Array(array.buffer, array.byteOffset, array.byteLength);
    for (const i of bytes.keys()) bytes[i] = (luck = (luck * 48_271) % 2_147_483_647) >> 8;
    return array;
  };

  // Its clock stands still while it's suspended, and it can't be resumed during an interruption.
  let recorder = null;
  let isInterrupted = false;
  window.AudioContext = class extends OfflineAudioContext {
    state = "suspended";
    currentTime = 0;

    constructor() {
      super(3, longestRecording * sampleRate, sampleRate);
      recorder = this;
    }

    async resume() {
      if (!isInterrupted) this.state = "running";
    }
  };

  // Lets the page finish whatever it has begun.
  const channel = new MessageChannel();
  function settle() {
    channel.port2.postMessage(null);
    return new Promise(resolve => (channel.port1.onmessage = resolve));
  }

  function moveTo(time) {
    if (recorder?.state === "running") recorder.currentTime += (time - now) / 1000;
    now = time;
  }

  async function wait(seconds) {
    const end = now + Math.round(seconds * 1000);
    for (;;) {
      await settle();
      const [id, timer] = [...timers].sort(([, a], [, b]) => a.due - b.due)[0] ?? [];
      if (!timer || timer.due > end) return moveTo(end);
      timers.delete(id);
      moveTo(Math.max(timer.due, now));
      timer.run();
    }
  }

  async function draw() {
    await wait(0);
    for (let i = 0; i < 3; i++) await new Promise(nextFrame);
  }

  // Time passes and no timer runs, as when a laptop's lid is shut.
  function doze(seconds) {
    moveTo(now + seconds * 1000);
  }

  async function interrupt(seconds) {
    recorder.state = "suspended";
    isInterrupted = true;
    await wait(seconds);
    isInterrupted = false;
  }

  function setHidden(isHidden) {
    Object.defineProperties(document, {
      hidden: { value: isHidden, configurable: true },
      visibilityState: { value: isHidden ? "hidden" : "visible", configurable: true },
    });
    document.dispatchEvent(new Event("visibilitychange", { bubbles: true }));
  }

  // This has to come before the sound is first switched on.
  function omitEcho() {
    ConvolverNode.prototype.connect = next => next;
  }

  // Also records what leaves the limiter, in mono, which is the sound before Mute and the volume.
  // This too has to come before the sound is first switched on.
  function tapLimiter(seconds) {
    longestRecording = seconds;
    const { connect } = AudioNode.prototype;
    DynamicsCompressorNode.prototype.connect = function (next) {
      const third = new ChannelMergerNode(this.context, { numberOfInputs: 3 });
      connect.call(this, third, 0, 2).connect(this.context.destination);
      return connect.call(this, next);
    };
  }

  const recordedTime = () => recorder.currentTime;

  function toBase64(samples) {
    const reader = new FileReader();
    reader.readAsDataURL(new Blob([samples]));
    return new Promise(resolve => (reader.onload = () => resolve(reader.result.split(",")[1])));
  }

  async function recording() {
    const sound = await recorder.startRendering();
    return Promise.all([0, 1, 2].map(channel => toBase64(sound.getChannelData(channel))));
  }

  window.simulation = { wait, draw, doze, interrupt, setHidden, omitEcho, tapLimiter, recordedTime, recording };
}
