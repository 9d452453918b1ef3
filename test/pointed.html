<!doctype html>
<!-- seen.sh puts a picture after this. Pointing at each pixel of a shape has to show that shape's entry.
     The page ends up as the list of those where it doesn't. -->
<meta charset="utf-8">
<script>
const shapes = ".transfer line";

const entryOf = element => element.closest(".transfer, .name, .dot")?.querySelector("title");

// The middle of each pixel of a shaft, whether or not a dash is there.
function* pixelsOf(shape) {
  const box = shape.getBBox(), reach = parseFloat(getComputedStyle(shape).strokeWidth) / 2;
  for (let x = box.x + 0.5; x < box.x + box.width; x++) {
    for (let y = box.y - reach + 0.5; y < box.y + reach; y++) yield new DOMPoint(x, y);
  }
}

function answers(shape, pixel) {
  const { x, y } = pixel.matrixTransform(shape.getScreenCTM());
  if (!document.elementFromPoint(x, y)) scrollBy(Math.floor(x) - 100, Math.floor(y) - 100);
  const inView = pixel.matrixTransform(shape.getScreenCTM());
  return entryOf(document.elementFromPoint(Math.floor(inView.x), Math.floor(inView.y))) === entryOf(shape);
}

onload = () => {
  document.documentElement.style.overflow = "hidden";
  const all = document.querySelectorAll(shapes), missed = [];
  for (const shape of all) {
    const misses = [...pixelsOf(shape)].filter(pixel => !answers(shape, pixel));
    if (misses.length) missed.push(`missed at ${misses.length} pixels: ${shape.outerHTML}`);
  }
  document.documentElement.textContent = missed.join("\n") || `all ${all.length} shapes show their entries`;
};
</script>
