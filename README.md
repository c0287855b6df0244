# The Nightly Ascent

This is a web page for a science class. It shows how plankton carry carbon to the seabed, and what the moon, the clouds and a ship's lamp do to that.

A slice of ocean, 600 meters deep, holds 100,000 copepods, sea butterflies and krill. Each weighs its hunger against the chance of being seen, settles on the brightest light that it will put up with (its *limit*), and swims to match. So they rise at dusk, turn gold as they eat the algae, and dive at dawn. Their pellets sink into a seabed that keeps a band for every night. A dark night leaves a thick, dark band and a bright one leaves a thin, pale one, [unless cloudy days have thinned the algae](#when-a-bright-night-leaves-a-thinner-band). A day lasts one minute, and a month lasts eight.

## A first lesson

You need Stet, node 22.15 or later, and a browser that has WebGPU. In this folder, run:

    stet run

1. Open http://127.0.0.1:8080. It's sunset on day 25.
2. Find *Fair test* at the foot of the panel. It offers a new moon for side A and a full moon for side B, and says "Only the moon differs."
3. Press *Run*, and wait a few seconds while it plays two nights under each sky.

The result reads:

    B buried 54% less carbon than A.

Your figure may differ by a point or two, since the test starts from the ocean as it stands when you press. The result's table shows why B buried less. At midnight the animals were about 54 m down under the new moon, but the full moon held them at about 95 m, where there's less to eat.

## What to try next

- **Drag the ship** at night, and its lamp dents the living layer. Tap the ship to switch the lamp.
- **Drag a cloud,** and the layer lifts into its shadow.
- **Drag the moon** along its orbit, or under the horizon. The nearer it is to the sun, the thinner it gets.
- **Tap the water** to follow one animal through a lens, and compare its choice with a starving twin's and a full one's.
- **Point at a band** to see which night left it, or press *Read the seabed* for them all.
- **Press *Rewind*** after the dawn dive, and play it again under a cloud.

Nothing is saved, so a reload starts afresh from day 25. Before you teach, see [where it isn't true to life](#where-it-isnt-true-to-life).

## How far to trust it

**The simulation's main rules are proved,** for any light and any run of luck. Carbon is conserved, a hungrier animal never chooses a darker limit, and buried bands keep their order and thickness. The proofs are about calls that return, and don't show that the page never panics. Indexes, overflow and the ranges of numbers are checked as it runs, wherever the compiler couldn't prove them.

**What you see is only tested.** Tests check that each control is joined to the right rule, and that the picture, the panel and the download show the figures rightly. They look at sample pixels, on a software GPU. The page hasn't been run on a real GPU or a real phone.

**Its speed was only measured by hand,** along with [a few other things](#only-measured-by-hand).

## Running the proofs and tests

    stet prove             # takes about 2 minutes
    stet test              # takes about 25 minutes
    stet test --scripts    # takes a minute more, to run the record's script too

Those times are for four cores. The tests need node and Chromium, which they find on the PATH or by CHROME_PATH, but no GPU. They draw in software and play whole months, so while you work, run just one subject's. That takes up to five minutes, or about ten for the seabed's:

    stet test site/src/page_tests/rewind.tests

## The rules

### The ocean

These are proved:

- **Carbon is conserved.** The air, algae, animals, pellets and sediment always hold 1,000,000,000 whole units between them, and each of the panel's five counts is what that pool holds.
- **There are always 100,000 animals.**
- **Of two otherwise identical animals, the hungrier always chooses the brighter limit.** In the same place it picks a shallower depth too, unless it's so dark that both pick the depth where they like to feed. Being easier to see never makes an animal bolder.
- **An animal chooses as well as it can.** No other limit scores better, by the formula for food and danger in choice.stet. It picks the shallowest depth that's within its limit, but no shallower than where it likes to feed.
- **An animal swims toward the depth that it picked.** Every ten minutes it picks afresh, and goes at least three quarters of the way, or as far as it can swim. It never goes past. That's all give or take 2 m.
- **Animals only feed in the top 120 m,** apart from one meal before you arrive, and algae only get fewer where there's an animal. Each bite comes out of the algae, and each pellet out of the animal's gut. It isn't proved that nothing else fills or empties a gut, apart from breathing.
- **A pellet starts at an animal,** at least 200 m down, and sinks straight to the seabed with all of its carbon.
- **No press, drag or control changes the ocean itself,** apart from *Rewind*.

These are only tested:

- **Time passes at the speed that's chosen, and the carbon moves.** Algae grow in sunlight, and animals do eat, breathe and release pellets.
- **The sun, moon, clouds and lamp give the right light.**
- **The ocean that you first see goes on as a played one would.** Its next three bands are within 5%.

### The seabed

These are proved:

- **Buried bands keep their order and thickness,** in every column, and their record of the light too. Each nightfall, at 21:00, adds one on top.
- **A band records its night.** In each column it holds just the pellets that landed from one nightfall to the next, and the average light from 21:00 until 03:00. That leaves out the first 24 bands, which are estimated.
- **The bands are read in order.** Each row of the record has its own band's number, carbon and average light. The picture is given the newest 256 bands, newest first, and only leaves one out if at least 35,000 units lie on top of it in every column.

These are only tested:

- **Those 35,000 units put a band out of sight,** and the others are drawn in their places. One test plays on to 53 bands.
- **The estimated bands match played ones.** A test plays those 24 nights with 100,000 animals. Each band's carbon is within 10%, and their total is within 2%.
- **Every row and word of the record can be read in full, by keys alone.** It never scrolls sideways in a window at least 360 pixels wide. In a short window its text scrolls away with the rows, so that keys can bring them into sight three or more at a time. A script reads it in Chromium, in 14 windows from 360 by 217 to 2560 by 1300, with and without scroll bars that take up room.

### When a bright night leaves a thinner band

A band depends on how near the animals dare to come to the algae, and also on how many algae there are. Clouds darken the night, but they shade the algae by day. So the rule is about whole bands, and has conditions. These are only tested, with 100,000 animals under the page's own sky:

- **From the same dusk,** a full moon leaves a band at least a tenth thinner than a new moon would have. That's tested on night 26, for every number of clouds, with the lamp on and off.
- **From one night to another, it holds with two clouds or fewer,** if the sky is then left alone. The two nights of the full moon leave bands at least a tenth thinner than any of the four darkest. That's tested in the first month, with the lamp on and off.
- **With more clouds it can fail.** Set Clouds to 6 at the start, and moonlit night 25 leaves more than starlit night 28, by when over a fifth of the algae have gone.

It doesn't hold from place to place within one band, which is often thinnest near a cloud, where the algae were shaded.

### The pointer and the keyboard

It's proved that **a tap on the lens never changes which animal is followed,** or its track. These are only tested:

- **The lens takes taps wherever it's drawn,** and a tap in the water outside it follows an animal. The ship can still be tapped or dragged where the two meet.
- **The moon, each cloud and the ship can be dragged,** and the panel's sliders move them from the keyboard. Its buttons pause time, run it fast or take it back.
- ***Rewind* and the fair test work from the keyboard,** in a window 390 pixels wide.

Only a pointer reaches a band's light at one spot, the fresh layer's carbon, or one chosen animal.

### Rewind

*Rewind* goes back an hour at a time, and the only way forward again is to play. These are proved:

- **It doesn't go back past 21:00,** and leaves every buried band as it is. Going further would unbury a band, which SPEC.md rules out. So the dusk can be played again until 21:00 strikes, and not afterward.
- **The page remembers the latest whole hours that it has played,** six at most, at either speed. Playing only makes it forget one when six later ones have struck, or at 21:00, when it forgets all the earlier ones. Remembering has no effect on the ocean, which follows the usual rules under the sky's light.
- **It only brings back an ocean that really stood at that hour,** with every animal, pellet and band, all the algae, and even its luck. It brings back the sky that was remembered with it.
- **Going back pauses the ocean,** and keeps the same animal followed. It keeps the hour that it went back to, and forgets just the later ones. A press for an hour that isn't remembered only pauses, as a second one within a frame may.
- **Time never passes and leaves the button lit for an hour that's gone.**

These are only tested:

- **A press of the lit button always works,** at either speed and any frame rate, since the button is redrawn before the press, and the press is carried out before time moves again. It goes back to the last whole hour before the time that the clock shows. So 06:40 goes back to 06:00, and 06:00 goes back to 05:00 for all ten minutes that the clock shows it.
- **The sky and the picture come back as they were when that hour struck.** Whatever was being dragged is let go, and the followed animal's track loses the part that was undone.
- **With no hour to go back to, the button is dimmed and does nothing.** It dims in the very frame in which 21:00 strikes.
- **While it's paused and the clock shows 21:00,** the caption under the clock gives way to "Rewind stops at 21:00, when a band is buried." That shows at no other time, and moves no control.
- **A fair test that's running or finished isn't touched,** and a new one starts from the ocean as it then stands.

### The fair test

A fair test plays two copies of the ocean. Sides A and B each have a moon, 0 to 6 clouds and the lamp on or off, and both run for 1 to 4 nights. These are proved:

- **A side depends only on where it started, and on its own sky.** That sky applies at once, and is held. The sun and moon rise and set, but the phase stays, and the clouds and ship stay where they were. Each side keeps the ocean's rules, with its own 1,000,000,000 units.
- **A side's figures are from the right nights.** Those are the next to begin, so at 21:00 or later that night doesn't count. It plays as many as were asked for, and ends as the last band is buried. Each row has its own band's number, light and carbon, the algae's carbon at that nightfall, and the animals' average depth at that midnight to the nearest meter.
- **The verdict compares B's total with A's,** to the nearest percent of A's, with a half rounded up. Totals that are equal, or under 2% of A's apart, are about the same. If only B buried any, it gives B's units.
- **A test lists just the settings that differ,** and is called unfair just when several do.

These are only tested:

- **Each side is given its own setting,** and the ocean as it stands on the screen when *Run* is pressed. The page warns if several things differ, and says so if none does, but will run either.
- **The picture and controls go on working meanwhile,** and nothing that's done with them reaches the test. Nor does the test change the ocean on the screen, its sky or its record, since it's only given copies.
- **One test runs at a time,** and shows its progress. *Cancel* keeps nothing of it, not even a number.
- **The totals and the sentences are right,** and so are the figures for several sample skies.
- **The result draws each side's bands at one scale,** each with its average color and thickness. Its chart has the animals' average depth at each hour from the start, and shades the test's nights from 21:00 until 03:00.
- **Finished tests are numbered from 1,** and can be reopened until a reload. *Download* saves them all as one CSV file, in order of test, side and night.

## Only measured by hand

No test keeps these true. The times are from Chromium, with drawing turned off.

- On four cores, a fair test of four nights took 12 to 15 seconds, against 60 on fast forward.
- Remembering an hour took about 3 ms, and the six held 10 to 20 MB. That didn't lower the frame rate at either speed. A press of *Rewind* took 15 to 60 ms.
- If the browser can't start a fair test, the page says so.
- The record was tried with 2,500 nights.
- The next section's counts at sunrise were taken by hand, over the first 16 mornings. Tests check only a few.

## Where it isn't true to life

- The first 24 nights are from before you arrive. Their bands are estimated from their light, and weren't played out, so they lack the thin places that a cloud's shade leaves. The animals start evenly spread, where played ones would have crowded under the clouds.
- Under a cloud, the hungriest can still be in the top 120 m at sunrise, and more of them once the clouds have thinned the algae. With six clouds set at the start, that's 7% of the animals at the first sunrise, some 18% at the sixth, and about a quarter on some later mornings. With two clouds it's 1% to 6%, and with a clear sky none. An hour later they've all gone down.
- The fish and jellyfish are scenery. No grazer is eaten, born or starved.
- The eddies are only drawn, and an animal is drawn up to one turn behind, so it can show some 55 m from its true depth. A band's thickness is drawn smoothed over seven columns, out of 256.
- The picture has the fresh layer and at most 256 bands. Older ones are only in the record, even if those above are too thin to have pressed them out of sight, as under a lamp that's held still.
- Breath goes straight back to the air, but nothing comes back out of the sediment. So the page isn't meant to run for days. After some 2,500 nights the air is empty, and the algae stop growing.

## The code

It's in site/src.

- **rules/** is the simulation, so start at ocean.stet and choice.stet. It runs on the CPU, in whole numbers apart from the sky.
- **world.stet** plays it, and world/ has its memory and the terms of its claims. session.stet joins the world to the viewer, and stage.stet runs the frames.
- **picture/** draws it, starting from painter.stet, and **panel/** has the words and controls.
- **fair_test/** has the fair test's rules, starting from trial.stet, and lab.stet runs each side in a worker.
- **page_tests/** and app.tests open the page. Other tests lie beside their code, and the record's script is in site/test.

The page uses Stet's look, icons, tooltips, dialog, tabs and data_table. The fair test is in the panel and not in a dialog, which would block the controls, and its chart is drawn by hand, since there's no part for one. The page leaves out shortcuts, since each of its few controls already takes the keyboard. It also leaves out zoomable, since a drag here moves things in the sky, and the lens draws the animals afresh.
