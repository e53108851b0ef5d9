#!/usr/bin/env python3
"""Checks what the page shows with forced colors, as in a Windows contrast theme.

A thing shows if hiding it changes the picture, and its contrast is that of the pixel that changes
most. `stet test --scripts` runs this, and so does `SITE=site/tmp/site test/high_contrast.py`.
"""
import sys

sys.dont_write_bytecode = True
from chromium import open_tab

THEMES = ["light", "dark"]

# These are WCAG's contrast ratios. Text should have the first, and under the second, a thing is as
# good as hidden.
READABLE, FAINT = 4.5, 1.5

# Each of these is given a selector, hides what it matches, and returns the places and how to undo it.
HIDE_WORDS = """selector => {
    const words = [...document.querySelectorAll(selector)]
        .flatMap(element => [...element.childNodes])
        .filter(node => node.nodeType == Node.TEXT_NODE && node.data.trim());
    const places = [], wrappers = [];
    for (const node of words) {
        const range = new Range(), isDrawn = node.parentNode instanceof SVGElement;
        range.selectNode(node);
        places.push({ name: node.data, box: range.getBoundingClientRect() });
        const wrapper = document.createElementNS(node.parentNode.namespaceURI, isDrawn ? 'tspan' : 'span');
        wrapper.style.cssText = isDrawn ? 'fill: none' : 'display: contents; forced-color-adjust: none';
        wrapper.style.setProperty('color', 'transparent', 'important');
        // The page keeps track of its own nodes, so this one stays where it is.
        wrapper.append(node.data);
        node.after(wrapper);
        node.data = '';
        wrappers.push(wrapper);
    }
    const undo = () => wrappers.forEach((it, at) => { words[at].data = it.textContent; it.remove() });
    return { places, undo };
}"""

HIDE_SHAPES = """selector => {
    const shapes = [...document.querySelectorAll(selector)];
    const places = shapes.map(it => ({
        name: it.dataset.tip ?? it.parentNode.textContent, kind: it.dataset.bar, box: it.getBoundingClientRect(),
    }));
    for (const shape of shapes) shape.style.visibility = 'hidden';
    return { places, undo: () => shapes.forEach(it => it.style.visibility = '') };
}"""

HIDE_STATES = """selector => {
    const states = [...document.querySelectorAll(selector)].flatMap(control =>
        ['aria-pressed', 'aria-selected', 'aria-disabled']
            .filter(state => control.getAttribute(state) == 'true').map(state => ({ control, state })));
    const places = states.map(({ control, state }) => ({
        name: `${state} on ${control.ariaLabel ?? control.textContent}`,
        box: (control.closest('li, .step') ?? control).getBoundingClientRect(),
    }));
    const set = value => states.forEach(({ control, state }) => control.setAttribute(state, value));
    set('false');
    return { places, undo: () => set('true') };
}"""

# A bar is anything that has a tooltip and isn't a button, or is empty and has a color of its own.
# It's tagged with the color that the page's styles give it, which tells its kind.
TAG_BARS = """() => document.querySelectorAll('body *').forEach(it => {
    const { backgroundColor, fill } = getComputedStyle(it);
    if (it.matches('[data-tip]:not(button)') || it.matches(':empty') && backgroundColor.startsWith('rgb(')) {
        it.dataset.bar = it instanceof SVGElement ? fill : backgroundColor;
    }
})"""

COMPARE = """async (...pictures) => {
    const [shown, hidden] = await Promise.all(pictures.map(async picture => {
        const image = await createImageBitmap(new Blob([Uint8Array.from(atob(picture), c => c.charCodeAt())]));
        const canvas = new OffscreenCanvas(image.width, image.height).getContext('2d');
        canvas.drawImage(image, 0, 0);
        return canvas.getImageData(0, 0, image.width, image.height);
    }));
    const linear = Array.from({ length: 256 }, (_, n) => n <= 10 ? n / 3295 : ((n / 255 + 0.055) / 1.055) ** 2.4);
    const light = ({ data }, at) =>
        0.05 + 0.2126 * linear[data[at]] + 0.7152 * linear[data[at + 1]] + 0.0722 * linear[data[at + 2]];
    hiding.undo();
    return hiding.places.map(({ name, kind, box }) => {
        const colors = new Map();
        let contrast = 1;
        for (let y = Math.max(Math.ceil(box.top), 0); y < Math.min(box.bottom - 1, shown.height); y++) {
            for (let x = Math.max(Math.round(box.left), 0); x < Math.min(Math.round(box.right), shown.width); x++) {
                const at = (y * shown.width + x) * 4, ratio = light(shown, at) / light(hidden, at);
                if (ratio == 1) continue;
                contrast = Math.max(contrast, ratio, 1 / ratio);
                const color = shown.data.slice(at, at + 3).join();
                colors.set(color, (colors.get(color) ?? 0) + 1);
            }
        }
        return { name, kind, contrast, color: [...colors].sort((a, b) => b[1] - a[1])[0]?.[0] ?? null };
    });
}"""

faults = []


def expect(is_right, fault):
    if not is_right:
        faults.append(fault)


def look(tab, hide, selector, picture=None):
    """The name, the contrast and the commonest color of each thing that matches."""
    shown = picture or tab.picture()
    count = tab.run(f"selector => (window.hiding = ({hide})(selector)).places.length", selector)
    return tab.run(COMPARE, shown, tab.picture()) if count else []


def stars(tab, card):
    words = look(tab, HIDE_WORDS, f"{card} :is(.stars, .stars *)")
    return sum(it["name"].count("★") for it in words if it["contrast"] >= FAINT)


def is_readable(tab, selector):
    words = look(tab, HIDE_WORDS, selector)
    return words and all(it["contrast"] >= READABLE for it in words)


def check_the_first_episode(tab, theme):
    tab.open()
    tab.force_colors(theme)
    tab.click("Plan the first episode")
    tab.click("Skip: Chill the pastry", "Skip: Braise slowly", "Skip: Cool the filling", "Skip: Bake the pie")
    counts = [stars(tab, "#step-rub_pastry"), stars(tab, "#step-sear_beef")]
    expect(counts == [3, 4], f"{theme}: rubbing and searing have {counts} stars")
    expect(is_readable(tab, ".course .name"), f"{theme}: the menu doesn't name the pie")
    expect(is_readable(tab, "#step-chill_pastry b"), f"{theme}: 'Copy 1:' can't be read")
    jobs = [it for it in look(tab, HIDE_SHAPES, ".hands-job") if it["contrast"] >= FAINT]
    expect(len(jobs) == 8, f"{theme}: the assistant has {len(jobs)} bars")
    colors = [it["color"] for it in look(tab, HIDE_SHAPES, "#order-2, #order .waiting")]
    expect(len(set(colors) - {None}) == 2, f"{theme}: good television and waiting are {colors}")
    tab.click("Add a dish")
    counts = [stars(tab, "#dish-omelette"), stars(tab, "#dish-pie")]
    expect(counts == [1, 3], f"{theme}: the omelette and the pie have {counts} stars")


# What a screen can tell a player by: how to hide each sort, which they are, and the contrast that's enough.
SORTS = {
    "words": (HIDE_WORDS, "*", READABLE),
    "bar": (HIDE_SHAPES, "[data-bar]", FAINT),
    "icon or line": (HIDE_SHAPES, ":is(.glyph, button:empty, .graph :is(path, polyline, circle))", 3),
    "state": (HIDE_STATES, "*", FAINT),
}


def survey(tab, theme):
    tab.force_colors(theme)
    picture = tab.picture()
    within = tab.run("() => document.querySelector('dialog') ? 'dialog' : 'body'")
    return {sort: look(tab, hide, f"{within} {which}", picture) for sort, (hide, which, _) in SORTS.items()}


def check_screen(tab, screen, width=1280):
    """With forced colors, all that shows in the page's own has to show, and no word that doesn't."""
    tab.force_colors(None)
    tab.resize(width, 600)
    tab.resize(width, tab.run("() => document.documentElement.scrollHeight") + 100)
    tab.run(TAG_BARS)
    usual = survey(tab, None)
    expect(any(it["contrast"] >= READABLE for it in usual["words"]), f"{screen}: nothing was seen")
    for theme in THEMES:
        forced = survey(tab, theme)
        for sort, (_, _, enough) in SORTS.items():
            for before, after in zip(usual[sort], forced[sort], strict=True):
                said = f"{screen}, {theme}: {sort} {before['name']!r} has a contrast of {after['contrast']:.1f}"
                if before["contrast"] >= FAINT:
                    # The edges of small letters are blurred, so a tenth is let off.
                    expect(after["contrast"] >= min(0.9 * before["contrast"], enough), said)
                elif sort == "words":
                    expect(after["contrast"] < FAINT, f"{said}, and should be hidden")

        bars = zip(usual["bar"], forced["bar"])
        colors = {(after["kind"], after["color"]) for before, after in bars if before["contrast"] >= FAINT}
        expect(len({color for _, color in colors}) == len(colors), f"{screen}, {theme}: unlike bars look alike")


def series(ratings, phase="planning"):
    """A save with an omelette for each of these ratings, which has earned plenty of cash."""
    history = [
        {"slot": "lunchtime", "dishes": ["omelette"], "copies": 0, "rating": it, "spent": 0, "earned": 50000}
        for it in ratings
    ]
    cash = 8000 + 50000 * len(ratings)
    return {"cash": cash, "ovens": 1, "larder": [], "history": history, "plan": {}, "phase": phase}


def check_every_screen(tab):
    tab.open()
    check_screen(tab, "the welcome")
    tab.open(series([120_000, 320_000]))
    tab.click("Pastry week", "Add a dish", "Add Steak and ale pie", "Add a dish")
    check_screen(tab, "the cookbook")
    tab.click("Add Lemon meringue pie", "Buy an oven", "Quicker: Weigh the flour", "Mute")
    check_screen(tab, "a plan that uses the grace")
    tab.click("Cancel an oven", "Skip: Chill the pastry")
    check_screen(tab, "a late plan on a phone", width=360)
    tab.click("Skip: Chill the pastry", "Buy an oven", "Sponsor", "Buttercup Dairy")
    check_screen(tab, "the sponsors")
    tab.click("Bill")
    check_screen(tab, "the bill")
    tab.click("Ratings")
    check_screen(tab, "the ratings")
    tab.click("Pay", "Fast")
    tab.wait_until("() => document.querySelector('#scene-2') != null")
    tab.click("Pause", "Close-up")
    check_screen(tab, "a broadcast")
    tab.click("To the end")
    check_screen(tab, "the review")
    tab.click("How to play")
    check_screen(tab, "the help")
    tab.open(series([100_000 * week for week in range(1, 9)], phase="finished"))
    check_screen(tab, "the finale")
    tab.click("Make another series")
    check_screen(tab, "the question")


with open_tab() as tab:
    tab.resize(1280, 1200)
    for theme in THEMES:
        check_the_first_episode(tab, theme)
    check_every_screen(tab)

print("\n".join(faults))
sys.exit(1 if faults else 0)
