// Optional controls, for when the picture is opened by itself in a browser.
const film = document.querySelector("svg");
const bar = document.getElementById("seek");
const toggle = () => film.animationsPaused() ? film.unpauseAnimations() : film.pauseAnimations();
const skip = seconds => {
  film.setCurrentTime(Math.max(0, Math.min(film.getCurrentTime(), bar.dataset.seconds) + seconds));
};

document.getElementById("hint").style.display = "inline";
film.addEventListener("click", event => {
  if (event.target !== bar) return toggle();
  const box = bar.getBoundingClientRect();
  film.setCurrentTime(bar.dataset.seconds * (event.clientX - box.left) / box.width);
});
addEventListener("keydown", event => {
  if (event.key === " ") toggle();
  if (event.key === "ArrowLeft") skip(-6);
  if (event.key === "ArrowRight") skip(6);
});

// An address that ends with #at=90 pauses the picture at that second, even if it's already open.
const followAddress = () => {
  if (!location.hash.startsWith("#at=")) return;
  film.pauseAnimations();
  film.setCurrentTime(Number(location.hash.slice(4)));
};
addEventListener("load", followAddress);
addEventListener("hashchange", followAddress);
