// What the scripts run inside the page.

const all = selector => [...document.querySelectorAll(selector)];
const one = selector => document.querySelector(selector);

// Lets the page draw what has changed.
const settle = () => new Promise(done => {
  const { port1, port2 } = new MessageChannel();
  port1.onmessage = () => done();
  port2.postMessage(null);
});

// Returns what the form says of the name.
async function typeName(name) {
  const field = one(".naming input");
  field.value = name;
  field.dispatchEvent(new InputEvent("input", { bubbles: true }));
  await settle();
  return one("#name-fault").textContent;
}

// Those of these characters that leave no ink in the page's font.
function inkless(characters) {
  const pen = new OffscreenCanvas(60, 50).getContext("2d", { willReadFrequently: true });
  pen.font = `20px ${getComputedStyle(one("h1")).fontFamily}`;
  return characters.filter(character => {
    pen.clearRect(0, 0, 60, 50);
    pen.fillText(character, 25, 30);
    return new Uint32Array(pen.getImageData(0, 0, 60, 50).data.buffer).every(pixel => pixel === 0);
  });
}
