// How the scripts beside this file wait for the page and click on it. chromium.py puts this in
// every page, so that a long tour can run there without a round trip for each click.
const tester = {
  all: selector => [...document.querySelectorAll(selector)],
  nameOf: element => element.getAttribute("aria-label") ?? element.textContent,
  control: name => tester.all("button, [role=button]").find(one => tester.nameOf(one) == name),

  // Lets the page draw what has changed, and skips to the end of any glide.
  async settle() {
    await new Promise(done => setTimeout(done, 0));
    for (const glide of document.getAnimations()) if (glide instanceof CSSTransition) glide.finish();
  },

  // Real input, and a page that has just loaded, may also have work that waits for a frame.
  async settleAfterFrame() {
    await new Promise(requestAnimationFrame);
    await tester.settle();
  },

  async waitForDiagram() {
    while (!document.querySelector("#diagram")) await tester.settle();
    for (let frame = 0; frame < 2; frame++) await tester.settleAfterFrame();
  },

  // This goes straight to the element, with no pointer.
  async click(element) {
    element.dispatchEvent(new PointerEvent("click", { bubbles: true }));
    await tester.settle();
  },
};
