<!doctype html>
<!-- seen.sh puts a picture after this. Pointing at each pixel of a shape has to show that shape's entry.
     The page ends up as the list of those where it doesn't. -->
<meta charset="utf-8">
<script>
const shapes = ".transfer line, .transfer circle, .transfer path, .name rect, .dot";

const entryOf = element => element.closest(".transfer, .name, .dot")?.querySelector("title");

// The middle of each pixel that's well inside the shape. A shaft has those between its dashes too.
function* pixelsOf(shape) {
  const box = shape.getBBox(), isShaft = shape.matches("line");
  const reach = isShaft ? parseFloat(getComputedStyle(shape).strokeWidth) / 2 : 0;
  const isInside = (x, y) => [[0, 0], [0, 1], [1, 0], [1, 1]]
    .every(([right, down]) => shape.isPointInFill(new DOMPoint(x + right, y + down)));
  for (let x = Math.floor(box.x); x < box.x + box.width; x++) {
    for (let y = Math.floor(box.y - reach); y < box.y + box.height + reach; y++) {
      if (isShaft || isInside(x, y)) yield new DOMPoint(x + 0.5, y + 0.5);
    }
  }
}

// Another entry may only show where its dot, or its arrow's tail or head, is painted on top.
function answers(shape, pixel) {
  const { x, y } = pixel.matrixTransform(shape.getScreenCTM());
  if (x < 0 || y < 0 || x > 300 || y > 300) scrollBy(Math.floor(x) - 100, Math.floor(y) - 100);
  const inView = pixel.matrixTransform(shape.getScreenCTM());
  const found = document.elementFromPoint(Math.floor(inView.x), Math.floor(inView.y));
  return entryOf(found) === entryOf(shape) || found.matches(".dot, .transfer circle, .transfer path");
}

onload = () => {
  document.documentElement.style.overflow = "hidden";
  const all = document.querySelectorAll(shapes), missed = [];
  for (const shape of all) {
    const misses = [...pixelsOf(shape)].filter(pixel => !answers(shape, pixel));
    if (misses.length) missed.push(`missed at ${misses.length} pixels: ${shape.outerHTML}`);
  }
  document.documentElement.textContent = missed.join("\n") || `all ${all.length} shapes show their entries`;
};
</script>
