#!/bin/sh
# Opens a picture in Chromium, and checks that #at= in its address pauses it at that second.
set -eu

if ! command -v chromium > /dev/null; then
  echo "Chromium isn't installed" > "$SKIP_FILE"
  exit 0
fi

echo 'co 4, turn, p4, turn, k2, w&t, sl1' | "$PROGRAM" -o lesson.svg

cat > page.html <<'END'
<iframe></iframe>
<pre id="seen"></pre>
<script type="module">
const frame = document.querySelector("iframe");
const film = () => frame.contentDocument.querySelector("svg");
const next = (target, event) => new Promise(done => target.addEventListener(event, done, { once: true }));

async function open(hash) {
  frame.src = "lesson.svg" + hash;
  await next(frame, "load");
}

async function go(hash) {
  frame.contentWindow.location.hash = hash;
  await next(frame.contentWindow, "hashchange");
}

function expect(what, state) {
  const found = film().animationsPaused() ? `paused at ${film().getCurrentTime()}` : "playing";
  if (found !== state) throw `${what}: expected it to be ${state}, but it's ${found}`;
}

try {
  await open("");
  await go("#at=17");
  expect("adding #at=17", "paused at 17");
  seen.textContent = "all is well";
} catch (error) {
  seen.textContent = error;
}
</script>
END

# Chromium's own sandbox can't start as root, and it opens nothing but these two files.
timeout 120 chromium --headless --no-sandbox --user-data-dir="$PWD/profile" \
  --allow-file-access-from-files --virtual-time-budget=10000 --dump-dom "file://$PWD/page.html" \
  2> err | grep '<pre id="seen">' > seen || { cat err; exit 1; }
grep -q '>all is well<' seen || { cat seen; exit 1; }
