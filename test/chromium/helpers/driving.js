// Works the built page, in a frame.
const frame = Object.assign(document.createElement("iframe"), { src: "/", width: 1600, height: 900 });
await new Promise(resume => document.body.appendChild(frame).addEventListener("load", resume));

export const app = frame.contentWindow;
export const inApp = selector => [...app.document.querySelectorAll(selector)];

export async function until(isDone, what) {
  for (let tries = 0; !isDone(); tries++) {
    if (tries === 1000) throw new Error(`The page never showed ${what}`);
    await new Promise(resume => setTimeout(resume, 10));
  }
}

// The page follows what another tab saves.
export function save(key, value) {
  const newValue = JSON.stringify(value);
  app.localStorage.setItem(key, newValue);
  app.dispatchEvent(new app.StorageEvent("storage", { key, newValue, storageArea: app.localStorage }));
}

export async function showPreview(width) {
  const [field] = inApp("[aria-label='Screen width in pixels']");
  field.value = width;
  for (const type of ["input", "change"]) field.dispatchEvent(new app.Event(type, { bubbles: true }));
  await until(() => inApp("#zoom")[0].textContent === `${width} px, shown at 100%`, `${width} px`);
}

export async function openApp() {
  await until(() => inApp(".sheet").length > 0, "its preview");
  inApp("label").find(label => label.textContent === "Actual size").click();
}
