# Reviews

The three bugs below have since been fixed, and the three questions settled. README.md says what holds today.

## 2027-01-08, a second look (ce491e1)

This looked where the review below didn't, and found two small bugs, both in how *Read the seabed* is laid out. No figure was found to be wrong. It was the built page in Chromium, on a software GPU and mostly undrawn, with frames stepped by a script or running freely. Nothing was tried on a real GPU or a real phone. The code hasn't changed, so the bug and the questions below are still open.

### Bug 1: the seabed's record cuts off the last digit of every band's carbon

- **Input.** Open the page in a desktop browser whose scroll bars take up room, as Chromium's do on Linux, and press *Read the seabed*. It was seen at 1024 by 768, 1280 by 800, 1366 by 650, 1920 by 950 and 1920 by 1080.
- **The right answer** is each figure in full, such as 523,956 for night 23. A class copies its figures from this table.
- **What it did.** Every row lost 5 pixels on the right, which is most of its last digit, and so did the heading "Carbon". Scrolling sideways brings the digit back, but there's no bar to show that the table can. It fits on an emulated phone, and at 2560 by 1300. `tab.screenshot` draws no scroll bars, so it doesn't show this.

### Bug 2: zoomed well in, the seabed's record shows no rows

- **Input.** Press *Read the seabed* in a window of 546 by 260, which is a laptop's 1366 by 650 zoomed to 250%.
- **The right answer** is the list of bands, which can be scrolled. README.md says that the button gives "them all", and it's the only way to read them from the keyboard.
- **What it did.** It showed the text, part of the headings and the footnote, and no row, even with the sheet scrolled to its end. At 455 by 217 (300%) the table has no height at all, and at 683 by 325 (200%) it has room for one row.

This saves a picture of it in tmp/screenshots:

    stet eval site/src/app.stet --for 5m <<'END'
    tab = open_blank_tab(); tab.add_gpu(); tab.resize(546, 260); tab.visit("/"); tab.set_gpu_drawing(false); wait(200ms); tab.click("Read the seabed"); wait(500ms); tab.screenshot("short")
    END

### For the owner to decide

**Should a tap on the lens leave the followed animal alone?** It counts as a tap on the water behind it. At Day 26, 00:00, a click on the magnified copepod, which had picked 52 m, switched to a krill that had picked 263 m. *Copepod* brought the first one back, but its track was gone. README.md does say that tapping the water follows an animal, so this isn't counted as a bug.

### What else was tried, and held

- **Six months of bands,** with two clouds and the lamp on and off, where the tests stop at one. Every full moon's band was over a tenth thinner than those of the four darkest nights of any month. The record stayed open while 49 rows were added, and sorting it by light or carbon kept all 72.
- **The moon under six clouds and the lamp,** by a fair test from each of 17 dusks up to day 57. The full moon always buried less, by 12% to 36%.
- **Dragging:** the moon to 16 places by day and night, the ship across both edges, a right click or a resize in mid-drag, a second finger and a canceled touch. A band's label stayed on a screen 360 pixels wide.
- **The sliders:** each of six clouds, removing the chosen one and bringing it back, and arrow keys at all three speeds. Presses within one frame count once, which in real time only lost a step when they came as fast as a held key's, at under 40 frames a second.
- **Interruptions:** after a crash of the GPU's process, three destroyed devices, and leaving and coming back by Back, the ocean went on from where it was. After a second crash Chromium offered no GPU, and the page said so, as it does with no WebGPU at all.
- **The fair test:** twelve in a row left no worker running, and the first reopened as it was. It also finished in a hidden tab, and in a browser that reports one core.

## 2027-01-08, after *Rewind* (64007d1)

One small bug was found. It was the built page in Chromium, on a software GPU, with frames stepped by a script and mostly left undrawn. Nothing was tried on a real GPU or a real phone.

### The bug: at 20:50, a press of the lit *Rewind* button can be ignored

- **Input.** On a fresh page at 60 frames a second, press *Rewind* in the last moments that the clock shows Day 25, 20:50. That's about the last tenth of a second of the 0.4 s at normal speed, and it happens on fast forward too.
- **The right answer** is Day 25, 20:00, paused. The button is lit, and the ticket and README.md both say that a press pauses, and goes back from "the time that the clock shows". They only let it do nothing when it's dimmed.
- **What it did.** It neither went back nor paused, and said nothing. The ocean played on past 21:00, so that dusk could no longer be reached. A press 50 ms earlier, with the same clock showing, gave 20:00.

This prints `(("Day 25, 20:50", false), "Day 25, 21:10", false)` for 250ms and 325ms, and the right answer for 200ms:

    stet eval site/src/app.stet --for 8m <<'END'
    tab = open_blank_tab(); tab.add_gpu(); tab.resize(500, 500); tab.set_frame_rate(60); tab.visit("/"); tab.set_gpu_drawing(false); wait(8500ms)
      wait(each(200ms, 250ms, 325ms)); before = (clock(tab), tab.is_disabled("Rewind")); tab.press_in("Rewind", "enter"); wait(500ms); (before, clock(tab), is_paused(tab))
    END

### For the owner to decide

1. **Should *Rewind* go back past 21:00?** README.md asks this too. At 21:30 one press gives 21:00, and then it's dimmed, where the ticket's six hours would reach 18:00 on the first evening. So a class that has just missed the nightly ascent can't see it again, and has to wait for the next one. Going back would unbury a band, which SPEC.md rules out.
2. **If it stops there, should the page say why in plain sight?** The reason is only in a tooltip. That didn't show after clicking or pressing Enter back to 21:00, until the pointer left and came back, and tapping never showed it. The button just dims, and looks broken.

Two other gaps that README.md names are as it says, and the fair test's ticket has settled them. A reload loses everything, and under six clouds bright night 25 left 383,121 units, against 318,586 for dark night 28.

### What else was tried, and held

- **Rewind at random:** 151 presses over four days, among changes to the sky and the followed animal, checked against a diary of what the panel showed as each hour struck. The hour, the dimming and the five pools always agreed, and so did the sliders, apart from three roundings by one mark. At each of some 11,000 frames the pools made 1,000,000,000, and the twins' depths were in order.
- **Rewind again and again:** the same hour 120 times came back the same, in about the same memory. After playing on under another sky and going back, the picture matched the one taken at that hour. It also worked on days 60 and 110, and going back to 21:00 left the seabed's record alone.
- **The fair test, with real workers:** from a rewound 21:00, with *Run* pressed three times, *Cancel* and then *Run* at once, playing and rewinding meanwhile, four nights of an unfair test, the download, and a worker that couldn't load and then could.
- **The page:** touch at 390 pixels, the keyboard, windows from 1 by 1 to 3840 by 2160, a drag that ends outside the picture, and Back after the link to the fair test.
