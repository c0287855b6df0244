# Reviews

## 2027-01-08, after *Rewind* (64007d1)

One small bug was found. It was the built page in Chromium, on a software GPU, with frames stepped by a script and mostly left undrawn. Nothing was tried on a real GPU or a real phone.

### The bug: at 20:50, a press of the lit *Rewind* button can be ignored

- **Input.** On a fresh page at 60 frames a second, press *Rewind* in the last moments that the clock shows Day 25, 20:50. That's about the last tenth of a second of the 0.4 s at normal speed, and it happens on fast forward too.
- **The right answer** is Day 25, 20:00, paused. The button is lit, and the ticket and README.md both say that a press pauses, and goes back from "the time that the clock shows". They only let it do nothing when it's dimmed.
- **What it did.** It neither went back nor paused, and said nothing. The ocean played on past 21:00, so that dusk could no longer be reached. A press 50 ms earlier, with the same clock showing, gave 20:00.

This prints `(("Day 25, 20:50", false), "Day 25, 21:10", false)` for 250ms and 325ms, and the right answer for 200ms:

    stet eval site/src/app.stet --for 8m <<'END'
    tab = open_blank_tab(); tab.add_gpu(); tab.resize(500, 500); tab.set_frame_rate(60); tab.visit("/"); tab.set_gpu_drawing(false); wait(8500ms)
      wait(each(200ms, 250ms, 325ms)); before = (clock(tab), tab.is_disabled("Rewind")); tab.press_in("Rewind", "enter"); wait(500ms); (before, clock(tab), is_paused(tab))
    END

### For the owner to decide

1. **Should *Rewind* go back past 21:00?** README.md asks this too. At 21:30 one press gives 21:00, and then it's dimmed, where the ticket's six hours would reach 18:00 on the first evening. So a class that has just missed the nightly ascent can't see it again, and has to wait for the next one. Going back would unbury a band, which SPEC.md rules out.
2. **If it stops there, should the page say why in plain sight?** The reason is only in a tooltip. That didn't show after clicking or pressing Enter back to 21:00, until the pointer left and came back, and tapping never showed it. The button just dims, and looks broken.

Two other gaps that README.md names are as it says, and the fair test's ticket has settled them. A reload loses everything, and under six clouds bright night 25 left 383,121 units, against 318,586 for dark night 28.

### What else was tried, and held

- **Rewind at random:** 151 presses over four days, among changes to the sky and the followed animal, checked against a diary of what the panel showed as each hour struck. The hour, the dimming and the five pools always agreed, and so did the sliders, apart from three roundings by one mark. At each of some 11,000 frames the pools made 1,000,000,000, and the twins' depths were in order.
- **Rewind again and again:** the same hour 120 times came back the same, in about the same memory. After playing on under another sky and going back, the picture matched the one taken at that hour. It also worked on days 60 and 110, and going back to 21:00 left the seabed's record alone.
- **The fair test, with real workers:** from a rewound 21:00, with *Run* pressed three times, *Cancel* and then *Run* at once, playing and rewinding meanwhile, four nights of an unfair test, the download, and a worker that couldn't load and then could.
- **The page:** touch at 390 pixels, the keyboard, windows from 1 by 1 to 3840 by 2160, a drag that ends outside the picture, and Back after the link to the fair test.
