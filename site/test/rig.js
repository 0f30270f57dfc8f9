// Runs before the page. It gives the page a clock that moves only when a check waits, luck that's
// the same on every run, and an AudioContext that records. So a slow machine hears the same sound.
window.rig = (() => {
  const sampleRate = 24_000;
  let longestRecording = 60;

  let now = 0;
  let lastTimer = 0;
  const timers = new Map();
  performance.now = () => now;
  window.setTimeout = (run, delay = 0) => {
    timers.set(++lastTimer, { run, due: now + delay });
    return lastTimer;
  };
  window.clearTimeout = id => timers.delete(id);

  // There are no frames, as in a hidden tab.
  window.requestAnimationFrame = () => 0;

  let luck = 1;
  crypto.getRandomValues = array => {
    const bytes = new Uint8Array(array.buffer, array.byteOffset, array.byteLength);
    for (const i of bytes.keys()) bytes[i] = (luck = (luck * 48_271) % 2_147_483_647) >> 8;
    return array;
  };

  // Its clock stands still while it's suspended, and it can't be resumed during an interruption.
  let recorder = null;
  let isInterrupted = false;
  window.AudioContext = class extends OfflineAudioContext {
    state = "suspended";
    currentTime = 0;

    constructor() {
      super(3, longestRecording * sampleRate, sampleRate);
      recorder = this;
    }

    async resume() {
      if (!isInterrupted) this.state = "running";
    }
  };

  // Lets the page finish whatever it has begun.
  const channel = new MessageChannel();
  function settle() {
    channel.port2.postMessage(null);
    return new Promise(resolve => (channel.port1.onmessage = resolve));
  }

  function moveTo(time) {
    if (recorder?.state === "running") recorder.currentTime += (time - now) / 1000;
    now = time;
  }

  async function wait(seconds) {
    const end = now + Math.round(seconds * 1000);
    for (;;) {
      await settle();
      const [id, timer] = [...timers].sort(([, a], [, b]) => a.due - b.due)[0] ?? [];
      if (!timer || timer.due > end) return moveTo(end);
      timers.delete(id);
      moveTo(Math.max(timer.due, now));
      timer.run();
    }
  }

  // Time passes and no timer runs, as when a laptop's lid is shut.
  function doze(seconds) {
    moveTo(now + seconds * 1000);
  }

  async function interrupt(seconds) {
    recorder.state = "suspended";
    isInterrupted = true;
    await wait(seconds);
    isInterrupted = false;
  }

  function setHidden(isHidden) {
    Object.defineProperties(document, {
      hidden: { value: isHidden, configurable: true },
      visibilityState: { value: isHidden ? "hidden" : "visible", configurable: true },
    });
    document.dispatchEvent(new Event("visibilitychange", { bubbles: true }));
  }

  // This has to come before the sound is first switched on.
  function omitEcho() {
    ConvolverNode.prototype.connect = next => next;
  }

  // Also records what leaves the limiter, in mono, which is the sound before Mute and the volume.
  // This too has to come before the sound is first switched on.
  function tapLimiter(seconds) {
    longestRecording = seconds;
    const { connect } = AudioNode.prototype;
    DynamicsCompressorNode.prototype.connect = function (next) {
      const third = new ChannelMergerNode(this.context, { numberOfInputs: 3 });
      connect.call(this, third, 0, 2).connect(this.context.destination);
      return connect.call(this, next);
    };
  }

  const recordedTime = () => recorder.currentTime;

  // All that has reached the speakers since the sound was first switched on.
  async function recording() {
    const sound = await recorder.startRendering();
    const [left, right, tapped] = [0, 1, 2].map(channel => sound.getChannelData(channel));
    return { left, right, tapped };
  }

  return { sampleRate, wait, doze, interrupt, setHidden, omitEcho, tapLimiter, recordedTime, recording };
})();
