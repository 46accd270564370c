#!/bin/sh
# Opens a picture in Chromium, and checks that #at= in its address pauses it at that second.
set -eu

if ! command -v chromium > /dev/null; then
  echo "Chromium isn't installed" > "$SKIP_FILE"
  exit 0
fi

echo 'co 4, turn, p4, turn, k2, w&t, sl1' | "$PROGRAM" -o lesson.svg

cat > page.html <<'END'
<pre id="seen"></pre>
<script type="module">
let frame;
const film = () => frame.contentDocument.querySelector("svg");
const next = (target, event) => new Promise(done => target.addEventListener(event, done, { once: true }));

async function open(hash) {
  frame?.remove();
  frame = document.createElement("iframe");
  frame.src = "lesson.svg" + hash;
  document.body.append(frame);
  await next(frame, "load");
  await new Promise(done => setTimeout(done, 50));  // The picture's clock starts just after it loads.
}

async function go(hash) {
  frame.contentWindow.location.hash = hash;
  await next(frame.contentWindow, "hashchange");
}

function expect(what, state) {
  const found = film().animationsPaused() ? `paused at ${film().getCurrentTime()}` : "playing";
  if (found !== state) throw `${what}: expected it to be ${state}, but it's ${found}`;
}

const pressSpace = () => frame.contentWindow.dispatchEvent(new KeyboardEvent("keydown", { key: " " }));

// However the address comes to name a second, the picture is paused there. Any other leaves it be.
const asks = { "": null, "#heel": null, "#at=0": 0, "#at=2.5": 2.5, "#at=17": 17, "#at=107": 107 };
const after = (hash, before) => asks[hash] === null ? before : `paused at ${asks[hash]}`;

try {
  for (const first in asks) {
    for (const second in asks) {
      if (second === first) continue;
      await open(first);
      let state = after(first, "playing");
      expect(`opening "${first}"`, state);

      await go(second);
      state = after(second, state);
      expect(`going from "${first}" to "${second}"`, state);

      if (state !== "playing") pressSpace();
      expect(`playing on from "${second}"`, "playing");

      await go(first);
      expect(`going back from "${second}" to "${first}"`, after(first, "playing"));
    }
  }

  seen.textContent = "all is well";
} catch (error) {
  seen.textContent = error;
}
</script>
END

# Chromium's own sandbox can't start as root, and it opens nothing but these two files.
timeout 120 chromium --headless --no-sandbox --user-data-dir="$PWD/profile" \
  --allow-file-access-from-files --virtual-time-budget=10000 --dump-dom "file://$PWD/page.html" \
  2> err | grep '<pre id="seen">' > seen || { cat err; exit 1; }
grep -q '>all is well<' seen || { cat seen; exit 1; }
