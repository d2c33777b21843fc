// recording.py runs this before the page's own script. The page then plays into a recording, whose
// clock moves only when it's told to, so the results don't depend on how busy the machine is.
function installRecorder({ rate, seconds, hasEcho, buffer }) {
  const context = new OfflineAudioContext(1, rate * seconds, rate);
  const resume = context.resume.bind(context);
  let rendering = null;
  let isAwake = false;

  // As in a browser, nothing is heard unless the page resumes its context.
  context.resume = async () => { isAwake = true; };
  window.AudioContext = function () { return context; };
  if (buffer) context.baseLatency = buffer;
  if (!hasEcho) window.ConvolverNode = function () { return new GainNode(context, { gain: 0 }); };

  // A browser may hold a hidden tab's timers and frames for as long as it likes. These never come.
  const sleep = setTimeout.bind(window);
  let isHidden = false;
  for (const name of ["setTimeout", "setInterval", "requestAnimationFrame"]) {
    const schedule = window[name].bind(window);
    window[name] = (callback, delay) => schedule((...given) => isHidden || callback(...given), delay);
  }

  function run() {
    if (rendering) resume();
    else rendering = context.startRendering();
  }

  window.recorder = {
    async wait(time) {
      const paused = context.suspend(context.currentTime + time);
      run();
      await paused;
    },

    // Moves the clock a buffer at a time, as a device does, and gives Play its turn after each.
    async play(time) {
      for (const end = context.currentTime + time; context.currentTime < end; ) {
        await this.wait(buffer ?? 0.008);
        await new Promise(done => sleep(done, 10));
      }
    },

    hide() { isHidden = true; },

    async finish() {
      run();
      return Array.from((await rendering).getChannelData(0), sample => (isAwake ? sample : 0));
    },
  };
}
