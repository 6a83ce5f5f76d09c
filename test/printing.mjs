#!/usr/bin/env node
// Prints the built site and reads each sheet back, since a page test isn't split into sheets.
import assert from "node:assert/strict";
import fs from "node:fs";
import test from "node:test";
import { withPrinter } from "./paper/printer.mjs";
import { readSheets, squeezed } from "./paper/sheets.mjs";

const march = (day) => Date.UTC(2027, 2, day) / 86_400_000;

// Adams, Baker and Cruz, all open and with four steps, and then these cases on March 24.
function gridWith(names) {
  const grid = JSON.parse(fs.readFileSync("site/src/rules/grid_without_orders.json"));
  delete grid.hearings[2].outcome;
  grid.choices = [];
  grid.hearings.push(...names.map((name, at) => ({ id: 4 + at, name, day: march(24) })));
  return grid;
}

const numbered = (count) => Array.from({ length: count }, (_, at) => `Case ${4 + at}`);

await withPrinter(process.env.SITE, async (print) => {
  await test("each sheet of 25 hearings names the steps over their dates", async () => {
    const sheets = readSheets(await print(gridWith(numbered(22))));
    assert.ok(sheets.length > 1);
    for (const { headings } of sheets) {
      assert.deepEqual(
        headings.map((heading) => heading.split("Due")[0]),
        ["Case", "Hearing", "Notice", "Objection", "Interpreter", "Testcall"],
      );
    }

    assert.deepEqual(
      sheets.flatMap((sheet) => sheet.rows).slice(3),
      numbered(22).map((name) => [
        name, "Mar 24, 2027 Wednesday", "Wed, Mar 10", "≈ Mon, Mar 15", "Wed, Mar 17 Not needed",
        "Mon, Mar 22 from Wed, Mar 17",
      ].map(squeezed)),
    );
  });
});
