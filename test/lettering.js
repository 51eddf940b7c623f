// Measures every word on the page, in a part of it or in its open dialog, and lists what's wrong with any of them.
function letteringFaults(minimumSize, part) {
  const root = document.querySelector("dialog[open]") ?? document.body;
  const page = document.documentElement, faults = new Set(), words = wordsIn(part ?? root);
  if (words.length == 0) faults.add("there are no words");
  for (const scroller of [page, root, document.querySelector(".window")]) {
    if (scroller.scrollWidth > scroller.clientWidth) faults.add(`${scroller.localName} scrolls sideways`);
  }

  const pictures = [...root.querySelectorAll("canvas, svg")].map(it => [it, it.getBoundingClientRect()]);
  for (const word of words) {
    const fault = what => faults.add(`"${word.element.textContent}" ${what}`);
    if (word.size < minimumSize) fault("is too small");
    if (word.isBroken) fault("has a word that's broken in two");
    if (!holdersOf(word.element, root).every(holder => isInside(word.box, holder))) fault("is cut off");
    if (words.some(other => other != word && overlap(word.box, other.box))) fault("is on other words");
    for (const [picture, box] of pictures) {
      const patch = patchOf(word.element, box), cover = patch ? word.element.getBoundingClientRect() : word.box;
      if (overlap(cover, box) && !(patch && isInside(cover, patch))) fault(`is on a ${picture.localName}`);
    }
  }

  return [...faults];
}

function wordsIn(root) {
  const words = [], texts = document.createTreeWalker(root, NodeFilter.SHOW_TEXT), range = new Range();
  while (texts.nextNode()) {
    const text = texts.currentNode, element = text.parentElement;
    if (!element.checkVisibility()) continue;
    const size = parseFloat(getComputedStyle(element).fontSize);
    for (const match of text.data.matchAll(/\S+/g)) {
      range.setStart(text, match.index);
      range.setEnd(text, match.index + match[0].length);

      // A line's box is taller than its letters, which this leaves at nine tenths of their size.
      const { x, y, width, height } = range.getBoundingClientRect();
      const box = new DOMRect(x, y + height / 2 - size * 0.45, width, size * 0.9);
      words.push({ element, size, box, isBroken: height > size * 1.8 });
    }
  }

  return words;
}

// Each box that's drawn round an element or clips it, and all that can be scrolled down to.
function holdersOf(element, root) {
  const page = document.documentElement, holders = [];
  for (let at = element; at != root; at = at.parentElement) {
    const style = getComputedStyle(at);
    const isPainted = style.backgroundColor != "rgba(0, 0, 0, 0)" || style.borderTopWidth != "0px";
    if (isPainted || style.overflow != "visible") holders.push(at.getBoundingClientRect());
  }

  if (root == document.body) return [...holders, new DOMRect(0, -scrollY, page.clientWidth, page.scrollHeight)];
  const box = root.getBoundingClientRect();
  const isInWindow = isInside(box, new DOMRect(0, 0, innerWidth, innerHeight));
  return [...holders, isInWindow ? new DOMRect(box.x, box.y - root.scrollTop, box.width, root.scrollHeight) : new DOMRect()];
}

// The part of a panel's picture that a label may cover, as in site/src/art/helpers.tests.
function patchOf(label, picture) {
  const area = { numeral: [4, 4, 31, 31], revision: [143.5, 5, 50, 20] }[label.className];
  if (!area || !label.closest(".panel:not(.blank)")) return null;
  const [x, y, width, height] = area.map(length => length * picture.width / 200);
  return new DOMRect(picture.x + x, picture.y + y, width, height);
}

// Both allow half a pixel for rounding.
function isInside(a, b) {
  return Math.min(a.left - b.left, a.top - b.top, b.right - a.right, b.bottom - a.bottom) >= -0.5;
}

function overlap(a, b) {
  return Math.min(a.right - b.left, b.right - a.left, a.bottom - b.top, b.bottom - a.top) > 0.5;
}
