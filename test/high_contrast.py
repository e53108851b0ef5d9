#!/usr/bin/env python3
"""Checks what the page shows with forced colors, as in a Windows contrast theme.

A thing shows if hiding it changes the picture, and its contrast is that of the pixel that changes
most. `stet test --scripts` runs this, and so does `SITE=site/tmp/site test/high_contrast.py`.
"""
import sys

sys.dont_write_bytecode = True
from chromium import open_tab

THEMES = ["light", "dark"]

# These are WCAG's contrast ratios. Text should have the first, and under the second, a thing is as
# good as hidden.
READABLE, FAINT = 4.5, 1.5

# Each of these is given a selector, hides what it matches, and returns the places and how to undo it.
HIDE_WORDS = """selector => {
    const words = [...document.querySelectorAll(selector)]
        .flatMap(element => [...element.childNodes])
        .filter(node => node.nodeType == Node.TEXT_NODE && node.data.trim());
    const places = [], wrappers = [];
    for (const node of words) {
        const range = new Range(), isDrawn = node.parentNode instanceof SVGElement;
        range.selectNode(node);
        places.push({ name: node.data, box: range.getBoundingClientRect() });
        const wrapper = document.createElementNS(node.parentNode.namespaceURI, isDrawn ? 'tspan' : 'span');
        wrapper.style.cssText = 'display: contents; forced-color-adjust: none; fill: none';
        wrapper.style.setProperty('color', 'transparent', 'important');
        node.replaceWith(wrapper);
        wrapper.append(node);
        wrappers.push(wrapper);
    }
    return { places, undo: () => wrappers.forEach(it => it.replaceWith(it.firstChild)) };
}"""

HIDE_SHAPES = """selector => {
    const shapes = [...document.querySelectorAll(selector)];
    const places = shapes.map(it => ({
        name: it.dataset.tip ?? it.parentNode.textContent, box: it.getBoundingClientRect(),
    }));
    for (const shape of shapes) shape.style.visibility = 'hidden';
    return { places, undo: () => shapes.forEach(it => it.style.visibility = '') };
}"""

COMPARE = """async (...pictures) => {
    const [shown, hidden] = await Promise.all(pictures.map(async picture => {
        const image = await createImageBitmap(new Blob([Uint8Array.from(atob(picture), c => c.charCodeAt())]));
        const canvas = new OffscreenCanvas(image.width, image.height).getContext('2d');
        canvas.drawImage(image, 0, 0);
        return canvas.getImageData(0, 0, image.width, image.height);
    }));
    const linear = Array.from({ length: 256 }, (_, n) => n <= 10 ? n / 3295 : ((n / 255 + 0.055) / 1.055) ** 2.4);
    const light = ({ data }, at) =>
        0.05 + 0.2126 * linear[data[at]] + 0.7152 * linear[data[at + 1]] + 0.0722 * linear[data[at + 2]];
    hiding.undo();
    return hiding.places.map(({ name, box }) => {
        const colors = new Map();
        let contrast = 1;
        for (let y = Math.max(Math.ceil(box.top), 0); y < Math.min(box.bottom - 1, shown.height); y++) {
            for (let x = Math.max(Math.round(box.left), 0); x < Math.min(Math.round(box.right), shown.width); x++) {
                const at = (y * shown.width + x) * 4, ratio = light(shown, at) / light(hidden, at);
                if (ratio == 1) continue;
                contrast = Math.max(contrast, ratio, 1 / ratio);
                const color = shown.data.slice(at, at + 3).join();
                colors.set(color, (colors.get(color) ?? 0) + 1);
            }
        }
        return { name, contrast, color: [...colors].sort((a, b) => b[1] - a[1])[0]?.[0] ?? null };
    });
}"""

faults = []


def expect(is_right, fault):
    if not is_right:
        faults.append(fault)


def look(tab, hide, selector):
    """The name, the contrast and the commonest color of each thing that matches."""
    shown = tab.picture()
    tab.run(f"selector => {{ window.hiding = ({hide})(selector) }}", selector)
    return tab.run(COMPARE, shown, tab.picture())


def stars(tab, card):
    words = look(tab, HIDE_WORDS, f"{card} :is(.stars, .stars *)")
    return sum(it["name"].count("★") for it in words if it["contrast"] >= FAINT)


def is_readable(tab, selector):
    words = look(tab, HIDE_WORDS, selector)
    return words and all(it["contrast"] >= READABLE for it in words)


def check_the_first_episode(tab, theme):
    tab.open()
    tab.force_colors(theme)
    tab.click("Plan the first episode")
    tab.click("Skip: Chill the pastry", "Skip: Braise slowly", "Skip: Cool the filling", "Skip: Bake the pie")
    counts = [stars(tab, "#step-rub_pastry"), stars(tab, "#step-sear_beef")]
    expect(counts == [3, 4], f"{theme}: rubbing and searing have {counts} stars")
    expect(is_readable(tab, ".course .name"), f"{theme}: the menu doesn't name the pie")
    expect(is_readable(tab, "#step-chill_pastry b"), f"{theme}: 'Copy 1:' can't be read")
    jobs = [it for it in look(tab, HIDE_SHAPES, ".hands-job") if it["contrast"] >= FAINT]
    expect(len(jobs) == 8, f"{theme}: the assistant has {len(jobs)} bars")
    colors = [it["color"] for it in look(tab, HIDE_SHAPES, "#order-2, #order .waiting")]
    expect(len(set(colors) - {None}) == 2, f"{theme}: good television and waiting are {colors}")
    tab.click("Add a dish")
    counts = [stars(tab, "#dish-omelette"), stars(tab, "#dish-pie")]
    expect(counts == [1, 3], f"{theme}: the omelette and the pie have {counts} stars")


with open_tab() as tab:
    tab.resize(1280, 1200)
    for theme in THEMES:
        check_the_first_episode(tab, theme)

print("\n".join(faults))
sys.exit(1 if faults else 0)
