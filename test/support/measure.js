// Measures what the page has drawn, and changes nothing. It uses `all` and `one` from drive.js.

// Those of these characters that leave no ink in the page's font.
function inkless(characters) {
  const pen = new OffscreenCanvas(60, 50).getContext("2d", { willReadFrequently: true });
  pen.font = `20px ${getComputedStyle(one("h1")).fontFamily}`;
  return characters.filter(character => {
    pen.clearRect(0, 0, 60, 50);
    pen.fillText(character, 25, 30);
    return new Uint32Array(pen.getImageData(0, 0, 60, 50).data.buffer).every(pixel => pixel === 0);
  });
}

// Each match of a pattern in the text that's drawn, with its boxes and the block that it's in.
function* drawn(root, pattern) {
  const texts = document.createTreeWalker(root, NodeFilter.SHOW_TEXT), range = new Range();
  while (texts.nextNode()) {
    const node = texts.currentNode;
    let block = node.parentElement;
    if (block.closest("svg, .sr-only")) continue;
    while (getComputedStyle(block).display === "inline") block = block.parentElement;
    for (const match of node.data.matchAll(pattern)) {
      range.setStart(node, match.index);
      range.setEnd(node, match.index + match[0].length);
      const boxes = [...range.getClientRects()].filter(box => box.width > 0);
      if (boxes.length > 0) yield { text: match[0], boxes, block };
    }
  }
}

const middle = box => (box.top + box.bottom) / 2;
const shareALine = (a, b) => a.top < middle(b) && middle(b) < a.bottom;

// Along a line everything goes from left to right, but for the letters of a Hebrew or Arabic word.
function turnedText(root) {
  const backward = /[\p{Script=Hebrew}\p{Script=Arabic}]/u;
  const turned = new Set();
  let previous, edge;
  for (const letter of drawn(root, /[^\s\p{C}]/gu)) {
    const box = letter.boxes[0];
    if (previous?.block === letter.block && shareALine(previous.boxes[0], box)) {
      const isInWord = backward.test(previous.text) && backward.test(letter.text);
      const isInOrder = isInWord ? box.left < previous.boxes[0].left : box.right > edge;
      if (!isInOrder) turned.add(`out of order: ${letter.block.textContent}`);
      edge = Math.max(edge, box.right);
    } else {
      edge = box.right;
    }
    previous = letter;
  }
  return [...turned];
}

// Words that are split between lines, or that stick out of the window or of anything they're in.
function brokenWords(root) {
  const page = document.documentElement;
  const faults = page.scrollWidth > page.clientWidth ? ["the page scrolls sideways"] : [];
  for (const { text, boxes, block } of drawn(root, /[^\s-]+/g)) {
    const where = `"${text}" in "${block.textContent.slice(0, 40)}"`;
    if (!boxes.every(box => shareALine(box, boxes[0]))) faults.push(`split: ${where}`);
    for (let outer = block; outer; outer = outer.parentElement) {
      const { left, right, width } = outer.getBoundingClientRect();
      if (width > 0 && boxes.some(box => box.left < left - 1 || box.right > right + 1)) {
        faults.push(`sticks out: ${where}`);
        break;
      }
    }
  }
  return faults;
}

// Separate things that would be read as one phrase: alike, unboxed and close together on a line.
function runTogether(root) {
  const faults = [];
  let previous;
  for (const word of drawn(root, /\S+/g)) {
    if (previous && previous.block !== word.block && shareALine(previous.boxes[0], word.boxes[0])) {
      const [a, b] = [previous, word].map(it => getComputedStyle(it.block));
      const isPlain = it => it.borderLeftWidth === "0px" && it.backgroundColor === "rgba(0, 0, 0, 0)";
      const gap = word.boxes[0].left - previous.boxes[0].right;
      if (a.font === b.font && a.color === b.color && isPlain(a) && isPlain(b) && gap < parseFloat(a.fontSize)) {
        faults.push(`run together: "${previous.block.textContent}" and "${word.block.textContent}"`);
      }
    }
    previous = word;
  }
  return faults;
}

function unevenStores() {
  return [".store b", ".gauge"]
    .filter(part => new Set(all(part).map(it => Math.round(it.getBoundingClientRect().top))).size > 1)
    .map(part => `not level: ${part}`);
}

function hiddenName() {
  const field = one(".naming input");
  return field && field.scrollWidth > field.clientWidth ? [`the field hides some of ${field.value}`] : [];
}

function layoutFaults(root) {
  return [...brokenWords(root), ...runTogether(root), ...unevenStores(), ...hiddenName()];
}

// The words on the screen, each with the kind of place that it's in.
function wordsInPlace() {
  return all("main :not(svg, svg *)").flatMap(element => [...element.childNodes]
    .filter(node => node.nodeType === Node.TEXT_NODE)
    .flatMap(node => node.data.match(/\S+/g) ?? [])
    .map(word => `${element.parentElement.classList[0]} ${element.localName} ${word}`));
}
