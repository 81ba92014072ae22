// Drives the game from inside the page. A `check` is the name of a function in measure.js.

const all = selector => [...document.querySelectorAll(selector)];
const one = selector => document.querySelector(selector);

// Lets the page draw what has changed.
const settle = () => new Promise(done => {
  const { port1, port2 } = new MessageChannel();
  port1.onmessage = () => done();
  port2.postMessage(null);
});

// Returns what the form says of the name.
async function typeName(name) {
  const field = one(".naming input");
  field.value = name;
  field.dispatchEvent(new InputEvent("input", { bubbles: true }));
  await settle();
  return one("#name-fault").textContent;
}

// The same luck on every run.
let seed = 1;
Math.random = () => (seed = (seed * 48271) % 2147483647) / 2147483647;
crypto.getRandomValues = numbers => {
  numbers.forEach((_, i) => numbers[i] = Math.floor(Math.random() * 2 ** 32));
  return numbers;
};

const pick = items => items[Math.floor(Math.random() * items.length)];

async function press(button) {
  button.click();
  await settle();
}

// Saves a game as another tab would, or clears it for null.
async function store(save) {
  if (save) localStorage.setItem("saga", save); else localStorage.removeItem("saga");
  dispatchEvent(new StorageEvent("storage", { key: "saga", storageArea: localStorage }));
  await settle();
}

// Returns false if the page can't read the save, and so still offers to found a house.
async function show(save) {
  await store(null);
  await store(save);
  return !save || one("#telling").textContent !== "A town with no streets";
}

// Plays a house to its end, and returns the save after each move. A wise player takes back any
// choice that goes badly.
async function playHouse(isWise) {
  await store(null);
  const saves = [];
  while (!one(".tally")) {
    await press(pick(all(".actions button, .forget")));
    if (one("dialog .danger")) await press(one("dialog .danger"));
    if (isWise && one(".telling .badly") && !one(".tally")) await store(saves.at(-1));
    else saves.push(localStorage.getItem("saga"));
  }
  return saves;
}

// Runs a check on a saved game's screen, and on the question that it asks before forgetting.
async function faultsOn(save, check) {
  if (!await show(save)) throw new Error(`this save wasn't read: ${save}`);
  const faults = window[check](document.body);
  if (one(".forget")) {
    await press(one(".forget"));
    faults.push(...window[check](one("dialog")));
    await press(one("dialog button:not(.danger)"));
  }
  return faults;
}

// Runs a check on the dialog that one of the bar's buttons opens.
async function faultsInDialog(opener, check) {
  await press(one(`[aria-label="${opener}"]`));
  const faults = window[check](one("dialog"));
  await press(all("dialog button:not(.danger)").at(-1));
  return faults;
}
