// Reads the grid back from a PDF that Chromium has made. All spaces are dropped, since a line can
// break anywhere.
import { inflateSync } from "node:zlib";

export const squeezed = (text) => text.replace(/\s/g, "");

// Gives each sheet's `text`, and its `headings` and `rows` as a text for each column.
export function readSheets(pdf) {
  const parts = pdf.toString("latin1").matchAll(/(\d+) 0 obj\n(.*?)\nendobj/gs);
  const objects = new Map([...parts].map(([, number, body]) => [number, body]));
  return [...objects.values()]
    .filter((body) => body.startsWith("<</Type /Page\n"))
    .map((page) => tableOf(linesIn(objects, page.match(/\/Contents (\d+)/)[1], [1, 1, 0, 0])));
}

// A row begins level with its hearing's date, and a step's column where its first deadline does.
function tableOf(lines) {
  const text = lines.map((line) => line.text).join("");
  lines.sort((one, other) => other.y - one.y || one.x - other.x);
  const dates = lines.filter((line) => /^[A-Z][a-z]{2}\d+,\d{4}$/.test(line.text));
  if (dates.length === 0) return { text, headings: [], rows: [] };

  const { x, y, size } = dates[0];
  const deadlines = lines.filter((line) =>
    line.x > x && Math.abs(line.y - y) < size / 2 && /^≈?[A-Z][a-z]{2},/.test(line.text));
  const lefts = [0, ...[x, ...deadlines.map((line) => line.x).sort((a, b) => a - b)]
    .map((left) => left - size / 2)];
  const cells = (top, bottom) => lefts.map((left, at) => lines
    .filter((line) => top > line.y && line.y >= bottom)
    .filter((line) => left <= line.x && line.x < (lefts[at + 1] ?? Infinity))
    .map((line) => line.text).join(""));

  const tops = dates.map((date) => date.y + size);
  const headingTop = lines.find((line) => line.text === "Hearing")?.y + size;

  // Any text after the grid begins farther left than what's inside it.
  const inside = Math.min(...lines.filter((line) => Math.abs(line.y - y) < size).map((it) => it.x));
  const after = lines.find((line) => line.y < y && line.x < inside - size / 4);
  const end = after ? after.y + after.size : 0;
  return {
    text,
    headings: cells(headingTop, tops[0]),
    rows: tops.map((top, at) => cells(top, tops[at + 1] ?? end)),
  };
}

// Follows the drawing commands of one object. Nothing is turned, so a transform is two scales and
// two shifts. Chromium names each font and group by its object's number.
function linesIn(objects, number, transform) {
  const lines = [], saved = [];
  let letters, size;
  for (const command of streamOf(objects.get(number)).split("\n")) {
    const words = command.split(" "), [a, , , d, e, f] = words.map(Number);
    const [scaleX, scaleY, shiftX, shiftY] = transform;
    const [x, y] = [scaleX * e + shiftX, scaleY * f + shiftY];
    switch (words.at(-1)) {
      case "q": saved.push(transform); break;
      case "Q": transform = saved.pop(); break;
      case "cm": transform = [scaleX * a, scaleY * d, x, y]; break;
      case "Do": lines.push(...linesIn(objects, words[0].slice(2), transform)); break;
      case "Tf": [letters, size] = [lettersOf(objects, words[0].slice(2)), words[1]]; break;
      case "Tm": lines.push({ x, y, size: size * scaleX, text: "" }); break;
      case "Tj":
        for (const code of command.match(/<(.*)>/)[1].match(/.{4}/g)) {
          lines.at(-1).text += squeezed(letters.get(parseInt(code, 16)).normalize("NFKC"));
        }
    }
  }

  return lines;
}

function lettersOf(objects, font) {
  const table = streamOf(objects.get(objects.get(font).match(/\/ToUnicode (\d+)/)[1]));
  const letters = new Map();
  for (const [, first, last, letter] of table.matchAll(/^<(\w+)> (?:<(\w+)> )?<(\w+)>$/gm)) {
    const [from, to, start] = [first, last ?? first, letter].map((hex) => parseInt(hex, 16));
    for (let at = from; at <= to; at++) letters.set(at, String.fromCharCode(start + at - from));
  }

  return letters;
}

function streamOf(body) {
  const bytes = Buffer.from(body.match(/stream\n(.*)\nendstream/s)[1], "latin1");
  return inflateSync(bytes).toString("latin1");
}
