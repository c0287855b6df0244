# The Nightly Ascent

A slice of ocean, 600 meters deep, holds 100,000 copepods, sea butterflies and krill. Each weighs its hunger against the chance of being seen, settles on the brightest light that it will put up with (its *limit*), and swims to match. So they rise at dusk, turn gold as they eat the algae, and dive at dawn. Their pellets sink into a seabed that keeps a band for every night: thick and dark after a dark one, thin and pale after a bright one, [unless cloudy days have thinned the algae](#when-a-bright-night-leaves-a-thinner-band). A day lasts a minute, and a month eight.

    stet run               # serves it at http://127.0.0.1:8080, for a browser that has WebGPU
    stet prove             # proves the rules below
    stet test              # takes some minutes, since it draws in software and plays whole months
    stet test --scripts    # also reads the seabed's record in Chromium, with real scroll bars

## What to try

- **Drag the ship** at night, and its lamp dents the living layer. Tap it to switch the lamp.
- **Drag a cloud,** and the layer lifts into its shadow.
- **Drag the moon** along its orbit, or under the horizon. The nearer it is to the sun, the thinner it gets.
- **Tap the water** to follow one animal through a lens, and compare its choice with a starving twin's and a full one's. A tap on the lens, wherever it's drawn, keeps that animal and its track, and the ship can still be tapped or dragged beside it.
- **Point at a band** to see which night left it, or press *Read the seabed* for them all. That record never scrolls sideways in a window at least 360 pixels wide. In a short one its text scrolls away with the rows, so keys can bring them into sight three or more at a time, down to 455 by 217.
- **Press [*Rewind*](#going-back-an-hour)** after the dawn dive, and play it again under a cloud.
- **Run [a fair test](#a-fair-test)** of a new moon against a full one.

The panel's sliders move the moon, each cloud and the ship from the keyboard, and its buttons pause time, run it fast or take it back. Nothing is saved, so a reload starts again from day 25, and it isn't meant to run for days. Only a pointer reaches a band's light at one spot, the fresh layer's carbon, or one chosen animal.

## Going back an hour

***Rewind* doesn't go back past 21:00.** A band is buried at 21:00, and going back past that would take it out of the seabed, to be buried again with another thickness. SPEC.md says that buried bands keep their order and thickness. So the dusk can be played again until 21:00 strikes, and not afterward.

- **A press** of the lit button always pauses the ocean, at either speed and any frame rate, and takes it back to the last whole hour before the time that the clock shows. So 06:40 goes back to 06:00, and 06:00 to 05:00, for all ten minutes that the clock shows it. The ocean and its sky are as they were when that hour struck, and whatever was being dragged is let go. The only way forward again is to play.
- **The page remembers** the latest six whole hours that it has played, at either speed, apart from those before the latest nightfall. It forgets those that a press has undone, and keeps the one that it went back to. With no hour to go back to, the button is dimmed and does nothing. It dims in the very frame in which 21:00 strikes.
- **While it's paused and the clock shows 21:00,** the caption under the clock gives way to "Rewind stops at 21:00, when a band is buried." That shows at no other time, and moves no control.
- **The same animal stays followed,** and its track loses the part that was undone.
- **A fair test** that's running or finished isn't touched, and a new one starts from the ocean as it then stands.

## A fair test

*Fair test*, at the foot of the panel, plays two copies of the ocean under skies that the class chooses, to see what the moon, the clouds or the lamp do to the carbon that's buried.

- **Setting it up.** Sides A and B each have a moon, 0 to 6 clouds and the lamp on or off, and both run for 1 to 4 nights. The page names what differs. It warns if several things do, and says so if none does, but will run either.
- **Running it.** Both sides start from the ocean as it stands when *Run* is pressed. Their skies apply at once, and are held: the sun and moon rise and set, but the phase stays, and the clouds and ship stay where they were. The test's nights are the next to begin, so at 21:00 or later that night doesn't count. It ends when its last band is buried.
- **Meanwhile** the picture and controls go on working, and nothing that's done with them reaches the test. Nor does the test change the ocean on the screen, its sky or its record. One test runs at a time, and *Cancel* keeps nothing of it, not even a number.
- **The result** gives each night's light, the algae's carbon at 21:00, the animals' average depth at midnight, and its band's carbon. It draws each side's bands at one scale, each with its average color and thickness. Its chart has the animals' average depth at each hour from the start, and shades the test's nights from 21:00 until 03:00.
- **Its sentence** compares B's total with A's, to the nearest percent of A's, with a half rounded up. Totals that are equal, or under 2% of A's apart, are about the same. If only B buried any, it gives B's units.
- **Finished tests** are numbered from 1, and can be reopened until a reload. *Download* saves them all as one CSV file, in order of test, side and night.

## The rules

### Proved

These hold for any light and any run of luck. They're about the simulation, and the figures that it gives the page. That each control is joined to the right rule, and that the picture, the panel and the download show those figures rightly, is only tested.

**The ocean**

- **Carbon is conserved.** The air, algae, animals, pellets and sediment always hold 1,000,000,000 whole units between them, and each of the panel's five counts is what that pool holds.
- **There are always 100,000 animals.**
- **Of two otherwise identical animals, the hungrier always chooses the brighter limit.** In the same place it picks a shallower depth too, unless it's so dark that both pick the depth where they like to feed. Being easier to see never makes an animal bolder.
- **An animal chooses as well as it can.** No other limit scores better, by the formula for food and danger in choice.stet. It picks the shallowest depth that's within its limit, but no shallower than where it likes to feed.
- **An animal swims toward the depth that it picked.** Every ten minutes it picks afresh, and goes at least three quarters of the way, or as far as it can swim. It never goes past. That's all give or take 2 m.
- **Animals only feed in the top 120 m,** apart from one meal before you arrive, and algae only get fewer where there's an animal. Each bite comes out of the algae, and each pellet out of the animal's gut. That nothing else fills or empties a gut, apart from breathing, isn't proved.
- **A pellet starts at an animal,** at least 200 m down, and sinks straight to the seabed with all of its carbon.
- **No press, drag or control changes the ocean itself,** apart from *Rewind*.
- **A tap on the lens never changes which animal is followed,** or its track. That the page's idea of where the lens is matches the picture, and that a tap outside it follows an animal, are only tested.

**The seabed**

- **Buried bands keep their order and thickness,** in every column, and their record of the light too. Each nightfall adds one on top, and *Rewind* leaves them all as they are.
- **A band records its night.** In each column it holds just the pellets that landed from one nightfall to the next, and the average light from 21:00 until 03:00. That leaves out the first 24 bands, which are estimated.
- **The bands are read in order.** Each row of the table has its own band's number, carbon and average light. The picture is given the newest 256 bands, newest first, and only leaves one out if at least 35,000 units lie on top of it in every column. That this much puts it out of sight is only tested.

**Going back**

- ***Rewind* only brings back an ocean that really stood at that hour,** with every animal, pellet and band, all the algae, and even its luck. It brings back the sky that was remembered with it. That this is the sky of that hour, and that a press picks the right hour from the clock, are only tested.
- **Going back pauses the ocean,** keeps the same animal followed, and forgets just the later hours. A press for an hour that isn't remembered only pauses, as a second one within a frame may.
- **Time never passes and leaves *Rewind* lit for an hour that's gone.** That the button is redrawn before the next press, and that the press is carried out before time moves again, are only tested.
- **The page remembers the latest hours,** six at most. Playing only makes it forget one when six later ones have struck, or at 21:00, when it forgets all the earlier ones.
- **Remembering has no effect on the ocean,** which follows the usual rules under the sky's light.

**A fair test**

- **A side depends only on where it started, and on its own sky.** That sky has the side's moon, clouds and lamp, with the clouds and ship held where they were, and only its time of day changes. Each side keeps the ocean's rules, with its own 1,000,000,000 units. That it's given the right setting, and the ocean on the screen, is only tested.
- **A side's figures are from the right nights.** Those are the next to begin, as many as were asked for, and it ends as the last one is buried. Each row has its own band's number, light and carbon, the algae at that nightfall, and the average depth at that midnight to the nearest meter.
- **The verdict follows [the rule for its sentence](#a-fair-test),** for any two totals. A test lists just the settings that differ, and is called unfair just when several do. Adding up the totals and wording the sentences are only tested.

### Only tested

- That time passes at the speed that's chosen, and that the carbon moves at all: algae grow in sunlight, and animals do eat, breathe and release pellets.
- That a bright night leaves a thinner band, as the next section has it.
- That the estimated bands match played ones. A test plays those 24 nights with 100,000 animals. Each band's carbon is within 10%, and their total within 2%.
- That the ocean which you first see goes on as a played one would. Its next three bands are within 5%.
- The light that the sun, moon, clouds and lamp give, and dragging them.
- That a fair test leaves the ocean on the screen, its sky and its record alone. It's only given copies, which the compiler keeps apart, and a test compares the page before and after.
- A fair test's figures for the ticket's cases, its progress, *Cancel*, its numbering, its chart and bands, and using it from the keyboard at 390 pixels wide. Its speed was only measured by hand: on four cores with drawing turned off, four nights took 12 to 15 seconds, against 60 on fast forward. So was its notice that the browser couldn't start it.
- *Rewind*'s figures for the ticket's cases, the picture and the track after a press, when it's dimmed, its sentence at 21:00, that it leaves a fair test alone, and using it from the keyboard at 390 pixels wide. Its speed was only measured by hand, in Chromium with drawing turned off. Remembering an hour takes about 3 ms, the six hold 10 to 20 MB, and the frame rate is what it was at both speeds. A press takes 15 to 60 ms.
- That every row and word of the seabed's record can be read in full, by keys alone. A script does that in Chromium, in 14 windows from 360 by 217 to 2560 by 1300, with and without scroll bars that take up room. A record of 2,500 nights was only tried by hand.
- What the picture and the panel show. The tests look at sample pixels for each kind of thing, on a software GPU, and one plays on to 53 bands to find the top ones in their places. It hasn't been run on a real GPU.

### Checked as it runs

Indexes, overflow and the ranges of numbers are guarded wherever the compiler couldn't prove them. The proofs are about calls that return, and don't show that the page never panics.

## When a bright night leaves a thinner band

A band depends on how near the animals dare to come to the algae, and also on how many algae there are. Clouds darken the night, but they shade the algae by day. So the rule is about whole bands, and has conditions. These are tested with 100,000 animals under the page's own sky:

- **From the same dusk,** a full moon leaves a band at least a tenth thinner than a new moon would have. That's tested on night 26, for every number of clouds, with the lamp on and off.
- **From one night to another, it holds with two clouds or fewer,** if the sky is then left alone. The two nights of the full moon leave bands at least a tenth thinner than any of the four darkest. That's tested in the first month, with the lamp on and off.
- **With more clouds it can fail.** Set Clouds to 6 at the start, and moonlit night 25 leaves more than starlit night 28, by when over a fifth of the algae have gone.

It doesn't hold from place to place within one band, which is often thinnest near a cloud, where the algae were shaded.

## Where it isn't true to life

- The first 24 nights are from before you arrive. Their bands are estimated from their light, and weren't played out, so they lack the thin places that a cloud's shade leaves. The animals start evenly spread, where played ones would have crowded under the clouds.
- Under a cloud, the hungriest can still be in the top 120 m at sunrise, and more of them once the clouds have thinned the algae. With six clouds set at the start, that's 7% of the animals at the first sunrise, some 18% at the sixth, and about a quarter on some later mornings. With two clouds it's 1% to 6%, and with a clear sky none. An hour later they've all gone down. Those counts are from the first 16 mornings.
- The fish and jellyfish are scenery. No grazer is eaten, born or starved.
- The eddies are only drawn, and an animal is drawn up to one turn behind, so it can show some 55 m from its true depth. A band's thickness is drawn smoothed over seven columns, out of 256.
- The picture has the fresh layer and at most 256 bands. Older ones are only in the table, even if those above are too thin to have pressed them out of sight, as under a lamp that's held still.
- Breath goes straight back to the air, but nothing comes back out of the sediment. So after some 2,500 nights the air is empty, and the algae stop growing.

## The code

It's all in site/src, apart from the record's test script, which is in site/test. **rules/** is the simulation, so start at ocean.stet and choice.stet. It runs on the CPU, in whole numbers apart from the sky. **picture/** draws it, starting from painter.stet, and **panel/** has the words and controls. world.stet plays it and remembers its hours, session.stet joins that to the viewer, and stage.stet runs the frames. **fair_test/** has the fair test's rules, starting from trial.stet, and lab.stet runs each side in a worker.

The page uses Stet's look, icons, tooltips, dialog, tabs and data_table. The fair test is in the panel and not in a dialog, which would block the controls, and its chart is drawn by hand, since there's no part for one. It leaves out shortcuts, since each of its few controls already takes the keyboard, and zoomable, since a drag here moves things in the sky, and the lens draws the animals afresh instead of enlarging the picture.
