# The Nightly Ascent

A slice of ocean, 600 meters deep, holds 100,000 copepods, sea butterflies and krill. Each weighs its hunger against the chance of being seen, settles on the brightest light that it will put up with (its *limit*), and swims to match. So they rise at dusk, turn gold as they eat the algae, and dive at dawn. Their pellets sink into a seabed that keeps a band for every night: thick and dark after a dark one, thin and pale after a bright one. A day lasts a minute, and a month eight.

    stet run      # serves it at http://127.0.0.1:8080, for a browser that has WebGPU
    stet prove    # proves the rules below
    stet test     # takes a few minutes, since it draws in software

## What to try

- **Drag the ship** at night, and its lamp dents the living layer. Tap it to switch the lamp.
- **Drag a cloud,** and the layer lifts into its shadow.
- **Drag the moon** along its orbit, or under the horizon. The nearer it is to the sun, the thinner it gets.
- **Tap the water** to follow one animal through a lens, and compare its choice with a starving twin's and a full one's.
- **Point at a band** to see which night left it, or press *Read the seabed* for them all.

The panel's sliders change the sky from the keyboard, and its buttons pause time or run it fast.

## The rules

These are proved, for any light and any run of luck:

- **Carbon is conserved.** The air, algae, animals, pellets and sediment always hold 1,000,000,000 whole units between them, and so do the five counts that the panel is given.
- **Of two otherwise identical animals, the hungrier never chooses the darker limit.** It always chooses a brighter one, and in the same place it never picks a greater depth. Nor does being easier to see ever make an animal bolder.
- **An animal chooses as well as it can.** No other limit scores better, by the formula for food and danger in choice.stet. The depth that it picks is the shallowest that's within its limit, and no higher than where it likes to feed.
- **Buried bands keep their order and thickness,** in every column, and their record of the light too. Each nightfall adds one on top.
- Algae are only eaten in the top 120 m, and digesting only releases a pellet at 200 m or deeper. A step never changes the number of animals.
- No press, drag or control changes the ocean itself.

These are only tested:

- That the carbon moves at all: algae grow in sunlight, animals swim to the depth that they picked and feed there, pellets land, and a bright night leaves a thinner band.
- The light that the sun, moon, clouds and lamp give, and dragging them.
- What the picture and the panel show. The tests look at sample pixels for each kind of thing, on a software GPU. It hasn't been run on a real one.

## Where it isn't true to life

- The first 24 nights are from before you arrive. Their bands are estimated from their light, and weren't played out.
- The fish and jellyfish are scenery. No grazer is eaten, born or starved.
- The eddies are only drawn, and can show an animal up to about 45 m from its true depth. A band's thickness is drawn smoothed over seven columns, out of 256.
- Breath goes straight back to the air, but nothing comes back out of the sediment. So after some 2,000 nights the air is empty, and the algae stop growing.

## The code

It's all in site/src. **rules/** is the simulation, so start at ocean.stet and choice.stet. It runs on the CPU, in whole numbers apart from the sky. **picture/** draws it, starting from painter.stet, and **panel/** has the words and controls. session.stet joins the world to the viewer, and stage.stet runs the frames.

The page uses Stet's look, icons, tooltips, dialog and data_table. It leaves out shortcuts, since each of its few controls already takes the keyboard, and zoomable, since a drag here moves things in the sky, and the lens draws the animals afresh instead of enlarging the picture.
