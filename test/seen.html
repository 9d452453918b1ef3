<!doctype html>
<!-- seen.sh puts a picture after this. Each shape is painted with and without itself, and has to make
     a clear difference to enough pixels. The page ends up as the list of those that don't. -->
<meta charset="utf-8">
<script>
const shapes = ".line, .dot, .transfer > :not(title, rect), .bracket path, .day path, text";
const leastContrast = 2;

const light = value => value <= 10 ? value / 3295 : ((value / 255 + 0.055) / 1.055) ** 2.4;
const luminance = (pixels, at) =>
  0.2126 * light(pixels[at]) + 0.7152 * light(pixels[at + 1]) + 0.0722 * light(pixels[at + 2]);

async function render(picture, area) {
  const image = new Image();
  image.src = "data:image/svg+xml," + encodeURIComponent(new XMLSerializer().serializeToString(picture));
  await new Promise((resolve, reject) => { image.onload = resolve; image.onerror = reject; });
  const canvas = new OffscreenCanvas(area.width, area.height).getContext("2d");
  canvas.fillStyle = "white";
  canvas.fillRect(0, 0, area.width, area.height);
  canvas.drawImage(image, -area.x, -area.y);
  return canvas.getImageData(0, 0, area.width, area.height).data;
}

// Returns the x, on the page, of each pixel that the shape clearly changes.
async function inkOf(picture, shape) {
  const box = shape.getBoundingClientRect(), page = picture.getBoundingClientRect();
  const area = {
    x: Math.floor(box.x - page.x) - 4, width: Math.ceil(box.width) + 8,
    y: Math.floor(box.y - page.y) - 4, height: Math.ceil(box.height) + 8,
  };
  const shown = await render(picture, area);
  shape.style.visibility = "hidden";
  const hidden = await render(picture, area);
  shape.removeAttribute("style");

  const ink = [];
  for (let at = 0; at < shown.length; at += 4) {
    const a = luminance(shown, at) + 0.05, b = luminance(hidden, at) + 0.05;
    if (Math.max(a / b, b / a) >= leastContrast) ink.push(area.x + at / 4 % area.width + 0.5);
  }
  return ink;
}

// A text needs ink in each letter, and any other shape for a third of its length.
function isSeen(shape, ink) {
  if (shape.matches("text")) {
    return [...shape.textContent].every((letter, at) => {
      const { x, width } = shape.getExtentOfChar(at), left = x + shape.getCTM().e;
      return !/[\p{L}\d]/u.test(letter) || ink.some(x => left <= x && x <= left + width);
    });
  }

  // A line's first 19 pixels may lie under its own name.
  const hiddenLength = shape.matches(".line:not(.onward)") ? 19 : 0;
  return ink.length >= (shape.getTotalLength() - hiddenLength) / 3;
}

// A line that crosses others has to show for two thirds of its way across. Its dashes aren't gaps.
async function showsAcross(picture, line) {
  line.style.strokeDasharray = "none";
  return new Set(await inkOf(picture, line)).size >= line.getBBox().width * 2 / 3;
}

onload = async () => {
  const picture = document.querySelector("svg"), all = picture.querySelectorAll(shapes), unseen = [];
  for (const shape of all) {
    if (!isSeen(shape, await inkOf(picture, shape))) unseen.push(`unseen: ${shape.outerHTML}`);
  }
  for (const line of picture.querySelectorAll(".edge + .line")) {
    if (!await showsAcross(picture, line)) unseen.push(`mostly hidden: ${line.outerHTML}`);
  }
  document.documentElement.textContent = unseen.join("\n") || `all ${all.length} shapes are seen`;
};
</script>
