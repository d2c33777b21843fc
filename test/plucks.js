// chromium.py runs this before the page's own script, to note each pluck that the page makes.
(() => {
  const plucks = [], bySource = new WeakMap(), { start, stop } = AudioBufferSourceNode.prototype;

  Object.assign(AudioBufferSourceNode.prototype, {
    // A pluck that's started late begins at once.
    start(due) {
      const pluck = { time: Math.max(due, this.context.currentTime) };
      plucks.push(pluck);
      bySource.set(this, pluck);

      // Its chord is read once the page has drawn it. A hidden tab would hold back a timer.
      const { port1, port2 } = new MessageChannel();
      port1.onmessage = () => { pluck.chord = document.querySelector("h2").textContent; };
      port2.postMessage(null);
      start.call(this, due);
    },

    // One that's stopped by the time that it begins is never heard.
    stop(due) {
      const pluck = bySource.get(this);
      pluck.isDropped = Math.max(due, this.context.currentTime) <= pluck.time;
      stop.call(this, due);
    },
  });

  window.heardPlucks = () => plucks.filter(pluck => !pluck.isDropped);
})();
