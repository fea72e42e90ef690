// The part of contrast.py that runs in the page.
var hidden = [];

async function settle() {
  await new Promise(done => requestAnimationFrame(() => requestAnimationFrame(done)));
  await Promise.allSettled(document.getAnimations().map(animation => animation.finished));
}

// Clicks the first control whose name begins with these words.
async function click(name) {
  const controls = [...document.querySelectorAll("button, [role=button]")];
  const control = controls.find(it => (it.ariaLabel ?? it.textContent).trim().startsWith(name));
  control.dispatchEvent(new MouseEvent("click", { bubbles: true }));
  await settle();
}

// Notes where each text in a part of the page is drawn, and then hides it without moving anything.
function hideTexts(part) {
  const walker = document.createTreeWalker(document.querySelector(part), NodeFilter.SHOW_TEXT);
  while (walker.nextNode()) {
    const node = walker.currentNode, range = new Range();
    range.selectNode(node);
    const box = range.getBoundingClientRect();
    const isOnlySpoken = node.parentElement.getBoundingClientRect().width <= 1;
    if (node.data.trim() && box.width > 0 && !isOnlySpoken) hidden.push({ node, box });
  }

  for (const { node } of hidden) {
    if (node.parentElement instanceof SVGElement) {
      node.parentElement.style.visibility = "hidden";
    } else {
      const wrapper = document.createElement("hidden-text");
      wrapper.style.visibility = "hidden";
      node.replaceWith(wrapper);
      wrapper.append(node);
    }
  }
}

async function decode(png) {
  const bytes = Uint8Array.from(atob(png), letter => letter.charCodeAt(0));
  const image = await createImageBitmap(new Blob([bytes]));
  const canvas = new OffscreenCanvas(image.width, image.height);
  const context = canvas.getContext("2d", { willReadFrequently: true });
  context.drawImage(image, 0, 0);
  return context;
}

// This is WCAG's.
function luminance(pixels, at) {
  const [red, green, blue] = [0, 1, 2]
    .map(channel => pixels[at + channel] / 255)
    .map(value => (value <= 0.04045 ? value / 12.92 : ((value + 0.055) / 1.055) ** 2.4));
  return 0.2126 * red + 0.7152 * green + 0.0722 * blue;
}

// A text's edges are blended, so its contrast is that of the pixel that it changes most.
async function contrasts(shown, blank) {
  const pictures = [await decode(shown), await decode(blank)];
  return hidden.map(({ node, box }) => {
    const area = [box.x, box.y, box.width, box.height].map(it => Math.round(it * devicePixelRatio));
    const [ink, behind] = pictures.map(picture => picture.getImageData(...area).data);
    let contrast = 1;
    for (let at = 0; at < ink.length; at += 4) {
      const ratio = (luminance(ink, at) + 0.05) / (luminance(behind, at) + 0.05);
      contrast = Math.max(contrast, ratio, 1 / ratio);
    }

    return [`"${node.data}" in .${node.parentElement.closest("[class]").classList[0]}`, contrast];
  });
}
