// Books of all twelve kinds, and ways to get a book into the page and out of it.
import { mkdtemp, readdir, rm, truncate, writeFile } from "node:fs/promises";
import { tmpdir } from "node:os";
import { join } from "node:path";
import { after } from "node:test";
import { setTimeout as sleep } from "node:timers/promises";
import { shows, until } from "./page.mjs";

const kinds = "skeleton diver hen robot frog witch tiger octopus dragon ballerina pirate bee";
const dials = "head eyes hat belly arms props hips kick feet".split(" ");

// One character of each kind. `setting` gives a dial's setting from the character's id and the
// dial's place, and `details` gives the other fields from the kind and an initial of its own.
export function everyKind(setting, details) {
  return kinds.split(" ").map((species, id) => ({
    id,
    species,
    dials: Object.fromEntries(dials.map((dial, i) => [dial, setting(id, i)])),
    ...details(species, "BCDFGHJKLMNP"[id]),
  }));
}

const words = "🎂".repeat(48);
export const largest = {
  title: `Zoë’s <Odd>/"Bods"`.padEnd(40, "!"),
  dedication: "é".repeat(40),
  characters: everyKind((id, i) => (id + i) % 2 ? 10 : -10, (species, initial) => ({
    coat: "plum",
    name: { head: `${initial}ệệệệ`, middle: "pệệệệ", legs: "tệệệệ" },
    story: { head: words, middle: words, legs: words },
    outfit: { hat: "crown", left: "cake", right: "cake" },
    .../diver|ballerina|pirate/.test(species) && { tone: "very_dark" },
  })),
  cover: { head: 11, middle: 9, legs: 10 },
  older_names: [],
};

const root = await mkdtemp(join(tmpdir(), "creature-files-"));
after(() => rm(root, { recursive: true }));

const newFolder = () => mkdtemp(join(root, "folder-"));

// These two write a new file, and give its path.
export async function fileOf(text, name = "book.json") {
  const path = join(await newFolder(), name);
  await writeFile(path, text);
  return path;
}

export async function hugeFile() {
  const path = await fileOf("", "film.mp4");
  await truncate(path, 300e6);
  return path;
}

// Presses a button, and gives the path of the file that it saves.
export async function download(tab, label) {
  const downloadPath = await newFolder();
  await tab.send("Browser.setDownloadBehavior", { behavior: "allow", downloadPath });
  await tab.click(label);
  const saved = async () => (await readdir(downloadPath)).find((it) => it.endsWith(".json"));
  await until(saved);
  return join(downloadPath, await saved());
}

async function choose(tab, path, answer) {
  const expression = `document.querySelector("input[type=file]")`;
  const { result } = await tab.send("Runtime.evaluate", { expression });
  await tab.send("DOM.setFileInputFiles", { objectId: result.objectId, files: [path] });
  await until(() => shows(tab, answer));
}

// These two give a file to Open a copy, and fail unless it's refused, or she's asked about it.
export const expectRefusal = (tab, path) => choose(tab, path, "isn’t a whole copy");
export const expectQuestion = (tab, path) => choose(tab, path, "Replace my book");

export async function openCopy(tab, path) {
  await expectQuestion(tab, path);
  await tab.click("Replace my book");
}

// Changes the text that the page has saved, as someone might by hand, and gives the new text.
export async function editSavedText(tab, change) {
  // By now, the page has finished with its last save.
  await sleep(1000);
  const [key, text] = await tab.run(() => {
    return Object.entries(localStorage).find(([, text]) => text.includes(`"characters"`));
  });

  return tab.run((key, text) => localStorage[key] = text, key, change(text));
}
