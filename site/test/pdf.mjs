// Prints the page to PDF and reads that back, for the scripts in this folder.
import { createHash } from "node:crypto";
import { inflateSync } from "node:zlib";

export const a4 = { paperWidth: 8.27, paperHeight: 11.69 };

function streamOf(object) {
  const packed = object.slice(object.indexOf("stream\n") + 7, object.lastIndexOf("\nendstream"));
  return inflateSync(Buffer.from(packed, "latin1")).toString("latin1");
}

// A font's table has a line `<glyph> <letter>` or `<first glyph> <last glyph> <first letter>`.
function lettersOf(table) {
  const letters = [];
  const lines = table.split("endcodespacerange")[1].matchAll(/^<(\w+)> (?:<(\w+)> )?<(\w{4})>$/gm);
  for (const [, first, last = first, letter] of lines) {
    const [from, to, code] = [first, last, letter].map((hex) => parseInt(hex, 16));
    for (let at = from; at <= to; at++) letters[at] = String.fromCharCode(code + at - from);
  }
  return letters;
}

function textOf(page, follow) {
  let letters, text = "";
  const steps = streamOf(follow(page, "Contents")).matchAll(/\/(\w+) [\d.]+ Tf|<([\dA-F]+)> Tj/g);
  for (const [, font, glyphs] of steps) {
    if (font) letters = lettersOf(streamOf(follow(follow(page, font), "ToUnicode")));
    else text += glyphs.match(/.{4}/g).map((glyph) => letters[parseInt(glyph, 16)]).join("");
  }
  return text;
}

// The color of each shape that's filled, as CSS would write it. `q` saves it, and `Q` restores it.
function fillsOf(page, follow) {
  const fills = [], colors = ["rgb(0, 0, 0)"];
  for (const line of streamOf(follow(page, "Contents")).split("\n")) {
    const words = line.split(" ");
    if (line === "q") colors.push(colors.at(-1));
    if (line === "Q") colors.pop();
    if (line === "f" || line === "f*") fills.push(colors.at(-1));
    if (words.at(-1) === "rg") {
      const levels = words.slice(-4, -1).map((share) => Math.round(share * 255));
      colors[colors.length - 1] = `rgb(${levels.join(", ")})`;
    }
  }
  return fills;
}

async function print(tab, options) {
  const { data } = await tab("Page.printToPDF", options);
  return Buffer.from(data, "base64").toString("latin1");
}

// Prints the page, and returns each page's text, its fills, and the addresses of its links.
export async function printPages(tab, paper) {
  const pdf = await print(tab, paper);
  const found = pdf.matchAll(/^(\d+) 0 obj$(.*?)^endobj$/gms);
  const objects = new Map([...found].map(([, number, body]) => [number, body]));
  const follow = (object, name) => objects.get(object.match(`/${name} (\\d+) 0 R`)[1]);
  const pages = [...objects.values()].filter((body) => /\/Type \/Page\b/.test(body));
  return pages.map((page) => {
    const links = page.match(/\/Annots \[(.*?)\]/s)?.[1].match(/\d+(?= 0 R)/g) ?? [];
    return {
      text: textOf(page, follow),
      fills: fillsOf(page, follow),
      links: links.map((number) => objects.get(number).match(/\/URI \((.*?)\)/)[1]),
    };
  });
}

// Prints the page, and returns a hash that's the same only if every stroke and letter is. Comparing
// the text wouldn't do, since a PDF has it even where it's covered or too faint to see.
export async function printout(tab, paper) {
  const pdf = await print(tab, { ...paper, generateTaggedPDF: false });
  const undated = pdf.replace(/Date \(D:.*?\)/g, "");
  return createHash("sha256").update(undated).digest("hex");
}
