// What the scripts run inside the page.

const all = selector => [...document.querySelectorAll(selector)];
const one = selector => document.querySelector(selector);

// Lets the page draw what has changed.
const settle = () => new Promise(done => {
  const { port1, port2 } = new MessageChannel();
  port1.onmessage = () => done();
  port2.postMessage(null);
});

// Returns what the form says of the name.
async function typeName(name) {
  const field = one(".naming input");
  field.value = name;
  field.dispatchEvent(new InputEvent("input", { bubbles: true }));
  await settle();
  return one("#name-fault").textContent;
}

// Those of these characters that leave no ink in the page's font.
function inkless(characters) {
  const pen = new OffscreenCanvas(60, 50).getContext("2d", { willReadFrequently: true });
  pen.font = `20px ${getComputedStyle(one("h1")).fontFamily}`;
  return characters.filter(character => {
    pen.clearRect(0, 0, 60, 50);
    pen.fillText(character, 25, 30);
    return new Uint32Array(pen.getImageData(0, 0, 60, 50).data.buffer).every(pixel => pixel === 0);
  });
}

// The same luck on every run.
let seed = 1;
Math.random = () => (seed = (seed * 48271) % 2147483647) / 2147483647;
crypto.getRandomValues = numbers => {
  numbers.forEach((_, i) => numbers[i] = Math.floor(Math.random() * 2 ** 32));
  return numbers;
};

const pick = items => items[Math.floor(Math.random() * items.length)];

async function press(button) {
  button.click();
  await settle();
}

// Saves a game as another tab would, or clears it for null.
async function store(save) {
  if (save) localStorage.setItem("saga", save); else localStorage.removeItem("saga");
  dispatchEvent(new StorageEvent("storage", { key: "saga", storageArea: localStorage }));
  await settle();
}

// Returns false if the page can't read the save, and so still offers to found a house.
async function show(save) {
  await store(null);
  await store(save);
  return !save || one("#telling").textContent !== "A town with no streets";
}

// Plays a house to its end, and returns the save after each move. A wise player takes back any
// choice that goes badly.
async function playHouse(isWise) {
  await store(null);
  const saves = [];
  while (!one(".tally")) {
    await press(pick(all(".actions button, .forget")));
    if (one("dialog .danger")) await press(one("dialog .danger"));
    if (isWise && one(".telling .badly") && !one(".tally")) await store(saves.at(-1));
    else saves.push(localStorage.getItem("saga"));
  }
  return saves;
}

// Runs a check on a saved game's screen, and on the question that it asks before forgetting.
async function faultsOn(save, check) {
  if (!await show(save)) throw new Error(`this save wasn't read: ${save}`);
  const faults = window[check](document.body);
  if (one(".forget")) {
    await press(one(".forget"));
    faults.push(...window[check](one("dialog")));
    await press(one("dialog button:not(.danger)"));
  }
  return faults;
}

// Each match of a pattern in the text that's drawn, with its boxes and the block that it's in.
function* drawn(root, pattern) {
  const texts = document.createTreeWalker(root, NodeFilter.SHOW_TEXT), range = new Range();
  while (texts.nextNode()) {
    const node = texts.currentNode;
    let block = node.parentElement;
    if (block.closest("svg, .sr-only")) continue;
    while (getComputedStyle(block).display === "inline") block = block.parentElement;
    for (const match of node.data.matchAll(pattern)) {
      range.setStart(node, match.index);
      range.setEnd(node, match.index + match[0].length);
      const boxes = [...range.getClientRects()].filter(box => box.width > 0);
      if (boxes.length > 0) yield { text: match[0], boxes, block };
    }
  }
}

const middle = box => (box.top + box.bottom) / 2;
const shareALine = (a, b) => a.top < middle(b) && middle(b) < a.bottom;

// Along a line everything goes from left to right, but for the letters of a Hebrew or Arabic word.
function turnedText(root) {
  const backward = /[\p{Script=Hebrew}\p{Script=Arabic}]/u;
  const turned = new Set();
  let previous, edge;
  for (const letter of drawn(root, /[^\s\p{C}]/gu)) {
    const box = letter.boxes[0];
    if (previous?.block === letter.block && shareALine(previous.boxes[0], box)) {
      const isInWord = backward.test(previous.text) && backward.test(letter.text);
      const isInOrder = isInWord ? box.left < previous.boxes[0].left : box.right > edge;
      if (!isInOrder) turned.add(`out of order: ${letter.block.textContent}`);
      edge = Math.max(edge, box.right);
    } else {
      edge = box.right;
    }
    previous = letter;
  }
  return [...turned];
}

// Words that are split between lines, or that stick out of the window or of anything they're in.
function brokenWords(root) {
  const page = document.documentElement;
  const faults = page.scrollWidth > page.clientWidth ? ["the page scrolls sideways"] : [];
  for (const { text, boxes, block } of drawn(root, /[^\s-]+/g)) {
    const where = `"${text}" in "${block.textContent.slice(0, 40)}"`;
    if (!boxes.every(box => shareALine(box, boxes[0]))) faults.push(`split: ${where}`);
    for (let outer = block; outer; outer = outer.parentElement) {
      const { left, right, width } = outer.getBoundingClientRect();
      if (width > 0 && boxes.some(box => box.left < left - 1 || box.right > right + 1)) {
        faults.push(`sticks out: ${where}`);
        break;
      }
    }
  }
  return faults;
}

// Separate things that would be read as one phrase: alike, unboxed and close together on a line.
function runTogether(root) {
  const faults = [];
  let previous;
  for (const word of drawn(root, /\S+/g)) {
    if (previous && previous.block !== word.block && shareALine(previous.boxes[0], word.boxes[0])) {
      const [a, b] = [previous, word].map(it => getComputedStyle(it.block));
      const isPlain = it => it.borderLeftWidth === "0px" && it.backgroundColor === "rgba(0, 0, 0, 0)";
      const gap = word.boxes[0].left - previous.boxes[0].right;
      if (a.font === b.font && a.color === b.color && isPlain(a) && isPlain(b) && gap < parseFloat(a.fontSize)) {
        faults.push(`run together: "${previous.block.textContent}" and "${word.block.textContent}"`);
      }
    }
    previous = word;
  }
  return faults;
}

function unevenStores() {
  return [".store b", ".gauge"]
    .filter(part => new Set(all(part).map(it => Math.round(it.getBoundingClientRect().top))).size > 1)
    .map(part => `not level: ${part}`);
}

function hiddenName() {
  const field = one(".naming input");
  return field && field.scrollWidth > field.clientWidth ? [`the field hides some of ${field.value}`] : [];
}

function layoutFaults(root) {
  return [...brokenWords(root), ...runTogether(root), ...unevenStores(), ...hiddenName()];
}

// The words on a saved game's screen, each with the kind of place that it's in.
async function wordsInPlace(save) {
  await store(save);
  return all("main :not(svg, svg *)").flatMap(element => [...element.childNodes]
    .filter(node => node.nodeType === Node.TEXT_NODE)
    .flatMap(node => node.data.match(/\S+/g) ?? [])
    .map(word => `${element.parentElement.classList[0]} ${element.localName} ${word}`));
}

async function faultsInDialog(opener, check) {
  await press(one(`[aria-label="${opener}"]`));
  const faults = window[check](one("dialog"));
  await press(all("dialog button:not(.danger)").at(-1));
  return faults;
}
