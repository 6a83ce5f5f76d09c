#!/usr/bin/env node
// Prints the built site and reads each sheet back, since a page test isn't split into sheets.
import assert from "node:assert/strict";
import test from "node:test";
import { withPrinter } from "./paper/printer.mjs";
import { readSheets, squeezed } from "./paper/sheets.mjs";

const february = (day) => Date.UTC(2027, 1, day) / 86_400_000;
const march = (day) => Date.UTC(2027, 2, day) / 86_400_000;

// A negative length counts backward.
function rule(length, unit, anchor = "hearing", roll = "backward") {
  const direction = length < 0 ? "backward" : "forward";
  return { period: { length: Math.abs(length), unit, direction, roll }, anchor };
}

const notice = { id: 1, name: "Notice", deadline: rule(-10, "court_days"), repeats_on_move: true };
const objection = { id: 2, name: "Objection", deadline: rule(3, "court_days", { completion_of: 1 }) };
const interpreter = { id: 3, name: "Interpreter", deadline: rule(-5, "court_days"), is_on_request: true };
const testCall = {
  id: 4,
  name: "Test call",
  deadline: rule(-2, "court_days"),
  earliest: rule(-7, "calendar_days", "hearing", "forward"),
};

const adams = { id: 1, name: "Adams", day: march(4) };
const baker = { id: 2, name: "Baker", day: march(22) };
const cruz = { id: 3, name: "Cruz", day: february(24) };

const done = (hearing, step, day) =>
  ({ hearing: hearing.id, step: step.id, day, hearing_day: hearing.day });

// A backup of the page tests' `three_hearings`, and then these cases on March 24.
function gridWith(names) {
  const added = names.map((name, at) => ({ id: 4 + at, name, day: march(24) }));
  return {
    rulebook: [notice, objection, interpreter, testCall],
    calendar: { closures: [] },
    hearings: [adams, baker, cruz, ...added],
    completions: [
      done(adams, notice, february(16)),
      done(adams, objection, february(18)),
      done(adams, interpreter, february(22)),
      done(adams, testCall, february(26)),
      done(cruz, notice, february(9)),
    ],
  };
}

const numbered = (count) => Array.from({ length: count }, (_, at) => `Case ${4 + at}`);

// The steps take turns at no earliest date, and at the wordiest heading that their names allow.
function gridWithSteps(count, name) {
  const grid = { ...gridWith(numbered(Math.max(15, count / 2))), completions: [] };
  const wordy = {
    ...objection,
    earliest: rule(-28, "calendar_days", { deadline_of: 1 }),
    repeats_on_move: true,
    is_on_request: true,
  };
  grid.rulebook = Array.from({ length: count }, (_, at) =>
    ({ ...(at % 2 === 0 ? notice : wordy), id: at + 1, name: `${name} ${at + 1}` }));
  return grid;
}

// Every deadline is on one sheet with its whole case name, and under its step's name.
function assertWhole(grid, sheets) {
  const steps = grid.rulebook.map((step) => squeezed(step.name));
  for (const { headings } of sheets.filter((sheet) => sheet.rows.length > 0)) {
    const names = headings.map((heading) => heading.split("Due")[0]);
    assert.deepEqual(names, ["Case", "Hearing", ...steps]);
  }

  const rows = sheets.flatMap((sheet) => sheet.rows);
  assert.deepEqual(rows.map((row) => row[0]), grid.hearings.map((it) => squeezed(it.name)));
  for (const cell of rows.flatMap((row) => row.slice(2))) assert.match(cell, /^≈?\w{3},\w{3}\d/);
}

await withPrinter(process.env.SITE, async (print) => {
  await test("each sheet of 25 hearings names the steps over their dates", async () => {
    const grid = gridWith(numbered(22));
    const sheets = readSheets(await print(grid));
    assert.ok(sheets.length > 1);
    assertWhole(grid, sheets);
    assert.deepEqual(
      sheets.flatMap((sheet) => sheet.rows).slice(3),
      numbered(22).map((name) => [
        name, "Mar 24, 2027 Wednesday", "Wed, Mar 10", "≈ Mon, Mar 15", "Wed, Mar 17 Not needed",
        "Mon, Mar 22 from Wed, Mar 17",
      ].map(squeezed)),
    );
  });

  await test("cases whose names begin alike are printed whole", async () => {
    const grid = gridWith([
      "In re Guardianship of Alice Moore",
      "In re Guardianship of Brian Tate",
      "State of Oregon v. Johnson, 27-CR-0114",
      "State of Oregon v. Johnston, 27-CR-0290",
      "2027CR000114000290000377000412000598000623",
    ]);
    for (const hearing of grid.hearings.slice(5)) hearing.day = march(25);
    assertWhole(grid, readSheets(await print(grid)));
  });

  for (const words of ["State v. Doe, ", "27CR0114", "Muñoz-Peña’s/"]) {
    await test(`a name like “${words}” of any length is whole, and on one sheet`, async () => {
      const lengths = Array.from({ length: 40 }, (_, at) => 1 + (at * 97) % 400);
      const grid = gridWith(lengths.map((length) => `${"".padEnd(length, words)}${length}`));
      assertWhole(grid, readSheets(await print(grid)));
    });
  }

  const [short, long] = ["Notice", "Exhibit list served on all parties"];
  const longest = "WRITTEN WAIVER OF IN-PERSON APPEARANCE, WITH COUNSEL'S MEMORANDUM";
  for (const [count, name, width] of [
    [1, longest, 1440], [2, longest, 390], [3, long, 700], [4, short, 390], [4, longest, 1440],
    [6, long, 700], [8, short, 1440], [12, short, 700], [12, longest, 1440], [30, long, 390],
    [13, longest, 1440], [8, `${longest} ${longest} ${longest}`, 1440], [100, short, 1440],
  ]) {
    await test(`each sheet names ${count} steps like “${name}”, and no rule is lost`, async () => {
      const grid = gridWithSteps(count, name);
      const sheets = readSheets(await print(grid, width));
      assert.ok(sheets.filter((sheet) => sheet.rows.length > 0).length > 1);
      assertWhole(grid, sheets);
      const text = sheets.map((sheet) => sheet.text).join("");
      for (const step of grid.rulebook) assert.ok(text.includes(squeezed(`${step.name} Due`)));
    });
  }
});
