// speaker.py runs this before the page's own script. The page then plays into a recording, whose
// clock moves only when it's told to, so the results don't depend on how busy the machine is.
function installRecorder({ rate, seconds, hasEcho }) {
  const context = new OfflineAudioContext(1, rate * seconds, rate);
  const resume = context.resume.bind(context);
  let rendering = null;
  let isAwake = false;

  // As in a browser, nothing is heard unless the page resumes its context.
  context.resume = async () => { isAwake = true; };
  window.AudioContext = function () { return context; };
  if (!hasEcho) window.ConvolverNode = function () { return new GainNode(context, { gain: 0 }); };

  function run() {
    if (rendering) resume();
    else rendering = context.startRendering();
  }

  window.recorder = {
    async wait(time) {
      const paused = context.suspend(context.currentTime + time);
      run();
      await paused;
    },

    // Moves the clock in small steps, and never faster than the page's timers, so Play keeps up.
    async play(time) {
      for (const end = context.currentTime + time; context.currentTime < end; ) {
        await this.wait(0.008);
        await new Promise(done => setTimeout(done, 10));
      }
    },

    async finish() {
      run();
      return Array.from((await rendering).getChannelData(0), sample => (isAwake ? sample : 0));
    },
  };
}
