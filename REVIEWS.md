# Reviews

The bugs of both reviews have since been fixed. The findings that were for the owner to decide stand, and README.md gives them as limits.

## 2027-01-09, at b7bbdbe

I built the page and tried it in Chromium with a mouse, at 1280×800, 568×320 and 320×640.
- About 70 animals of the kinds that children draw, and 144 wobbly, mirrored and squashed copies of 24 of them. In the copies, at all three sizes, every relative had every stroke and was in view, the baby was the smallest, and a third press put the picture back exactly. Nothing panicked.
- Undo by keyboard, letting go off the paper, a second tab drawing in the middle of a line, two tabs deleting at once, a too-early Yes, and opening a saved picture. All were right.
- Sheets of 300 lines or 82,000 dots. The slowest step, the tap on the head, took 2 seconds.

Points are in the paper's units, with y downward, and are joined by straight pen lines. An oval is given by its middle and its two radii. The dog is a box with corners 550,480 and 1250,800, a circle of radius 150 at 1430,460, and four legs straight down from y 830 to 1080 at x 650, 780, 1020 and 1150. Its head is tapped at the circle's middle.

### Bugs, worst first

**1. The air inside a curved, one-line tail becomes solid animal, and the baby may sit on top of it.**
- Input: a cat, made of an oval at 900,700 with radii 380 and 190, a circle of radius 170 at 1330,480, four legs straight down from y 865 to 1100 at x 680, 800, 1000 and 1120, and a tail 640,560 600,380 700,260 1000,250. Tap the circle's middle.
- Right: the tail stays a line, and the baby sits on the back, at about 900,510. SPEC.md seats it on the back. The body and the head are closed already, so there's no gap to close.
- Seen: the sky between the tail, the back and the head is filled with coat, on every relative, up to a straight edge about 250 long that nobody drew. Parts calls it body, and finds no tail. The baby sits on the tail, at 890,254.
- With the tail 560,620 450,450 500,280 700,200 830,240, the curl is filled too. A Usual baby is on the back, and a Big one is on top of the tail, at 669,232.
- It also happens to the dog with a curled tail, 550,500 450,380 480,240 620,200 740,290, or a hanging one, 550,600 380,700 340,900 450,1060. The hanging tail ends 200 from the hind leg, and the two become one slab.
- Adding a tail after the tap doesn't avoid it: 530,740 400,850 380,1000 460,1080 gives the cat the same slab.

**2. A stick animal's baby hangs under its parent's back.**
- Input: a circle of radius 130 at 1450,520, a spine 500,600 1350,600, four legs straight down from y 600 to 1000 at x 550, 700, 1100 and 1250, and a tail 500,600 150,420. Tap the circle's middle.
- Right: the baby's body lies on the spine, at y 600 or above. SPEC.md seats it on its parent's back, and README.md says that a stick body is fine, and that the baby's belly is at the seat's height.
- Seen: the baby's spine runs from 646,630 to 938,654. All of it is below its parent's, with sky between them, so the baby dangles among its parent's legs. Without the tail it's still underneath, by 11 to 26.

**3. A stick animal with a small head, or a thin snake, gets no family, and is told to join up a line that's joined already.**
- Input: a stick anteater, made of a circle of radius 50 at 1500,500, a spine and neck 500,600 1400,600 1465,535, four legs straight down from y 600 to 1000 at x 550, 700, 1200 and 1350, a tail 500,600 100,400 and a snout 1550,500 1800,550. Tap the circle's middle.
- Or a snake in one closed line: 100,700 400,660 1800,660 1900,700 1800,740 400,740 100,700. Tap 1800,700.
- Right: a family. SPEC.md takes "any beast", README.md says that stick legs and a stick body are fine, and the page itself asks for a big animal. The same stick animal gets a family without its snout, even with a head of radius 45.
- Seen: the tap leaves a dot, and the prompt stays at "Keep going! Join up the line to give it a body." Nothing says that the animal is too thin.

### For the owner to decide

Each of these was seen. They follow README.md, or come with a warning, but could upset a child.

- **A drawing is replaced even when it couldn't be kept.** With the site's quota used up, so that Animals can't be saved but the sheet still can, draw the dog and press Draw my own. The page says "Your changes couldn't be saved on this device", and asks before it's left. But Animals lists the dog as if it were kept, and the blank sheet has already been saved over it. A new tab has the dog nowhere, even once there's room again. Should the sheet stay as it is until the drawing is safe?
- **A long foot is taken for the ground.** Draw a rabbit: an oval at 900,700 with radii 300 and 240, a head of radius 150 at 1230,470, and a foot that overlaps the body, an oval at 950,975 with radii 170 and 45, begun at its right end. The tap turns the foot into scenery without a word, and the young have none. On another rabbit, the same foot was lost if begun at its end, and kept if begun at its top. A duck's two flat feet, each 240 long, are lost too. Swap is the only cure, and README.md's limits don't mention feet.
- **A wing or a fin counts as back.** Give the horse of sketches.tests a wing, 760,537 560,230 1000,200 1000,527. The baby sits on the wing's top edge, 320 above the back.
- **Big baby can move a long way, or hardly grow.** The ticket has it grow by a quarter where it sits, and README.md gives the exceptions. On 23 of the 144 copies, a Big or a Tiny baby moved by over 100 units, and on a fish it hops from the back onto the fin. On a bear (an oval at 1000,800 with radii 240 and 200, under a head at 1180,450 with radii 330 and 300), Big takes the baby from 0.2 to 0.202 while its elders grow, and nothing says why.
- **Scenery that isn't found spoils the family,** as README.md says. The dog has no legs if its ground goes only from foot to foot, or if a ring is drawn round it. Grass that's drawn as upright blades is copied to every relative and rides up with the baby, and Swap takes only one blade at a tap.

## 2027-01-09, a second look, at 96e9db7

I tried the built page in Chromium where the review above didn't. Touch, the stylus and the phones were emulated. The units and the dog are as above.
- Changing an animal after the tap: rubbing out and redrawing a head or a body, pen additions to four of the examples, the Head tool on a tail, a trunk or a foot, and long crayon lines.
- About 30 more ways of drawing, such as slanting or two-line legs, long necks, a mane, antlers, and dashed, doubled or scribbled-in outlines.
- Fingers, a resting palm, turning the screen, 15 or so small screens, dark mode, high contrast and reduced motion.
- These were right: going Back to a tab after another tab has drawn, reloading straight after Draw my own, Undo's key with Animals open, 25 kept drawings, and 205 lines undone to the limit of 200 and redone. Nothing panicked, and no drawing was lost.

### Bugs, worst first

**1. Stick legs that slant, as a walking animal's do, have the air between them filled in.**
- Input: the dog's box and circle, with the legs 650,800 590,1080, and 740,800 800,1080, and 1060,800 1000,1080, and 1150,800 1210,1080. Each is 12 degrees from upright, and the feet are 200 or more apart. Tap the circle's middle.
- Right: four stick legs with grass between them. README.md says that stick legs are fine, and the body is closed already.
- Seen: the space between the two middle legs is solid coat from the belly to the ground, on every relative. Parts calls it body, and finds 2 legs.
- Legs drawn as two upside-down Vs do the same: 700,800 580,1080, and 700,800 820,1080, and 1100,800 980,1080, and 1100,800 1220,1080. So do slanting legs under an oval body. It looks like bug 1 above, but needs no tail.

**2. Rubbing out a body and drawing it again leaves two legs webbed together.**
- Input: open the Cat from Animals. Tap 880,880 with the Eraser, which takes the body's line. With the Pen, draw an oval at 920,690 with radii 370 and 190, or trace the old line exactly.
- Right: a cat with four stick legs, which is what those same lines give if they're all drawn before the tap. README.md keeps a gap closed if it was closed when the head was tapped, and this one never was.
- Seen: the two front legs are one orange slab on every relative, and Parts finds 3 legs. It stays so after a reload, and after the Head tool.

**3. On a small phone that's held sideways, the family is hidden behind the buttons and the prompt.**
- Input: a first visit, at 568×320. Or at 640×280, which is about what a browser's bars leave of a 640×360 phone.
- Right: everyone can be seen, and the grown-up can be drawn on. The ticket's case 3 has everyone wholly in view on a phone. At 667×320 the paper is 208 pixels high, and nobody is covered.
- Seen: at 568×320 the paper is 101 pixels high. The prompt and the buttons cover 24% of the grown-up, and 71%, 94% and 86% of the young. At 640×280 it's 61 high, over 90% of every animal is covered, and the buttons lie over the prompt. Even at 640×360, the buttons cover everyone's feet but the baby's.

**4. The tool changes by itself, so that a stripe rubs out the body.**
- Input: draw the dog and tap its head. Tap 1430,310 with the Eraser, which takes the head. Draw a new one, a circle of radius 180 at 1430,460, and tap its middle. Then draw a stripe, 900,440 900,820.
- Right: the new family arrives with the Brush in hand, as any other does, or else with the Pen that was just used. README.md's step after the tap is to decorate.
- Seen: the tap puts the Eraser back in hand, and the stripe takes the body from everyone. The prompt and the tray do show the Eraser, and Undo is there.
- It goes the other way too. Rub out the Anteater's outline, at 920,380, and go on to rub a line of its tail. The Eraser has become the Pen, so the rub draws a line.

### For the owner to decide

Each of these was seen, and README.md mentions none of them.

- **An eye that's dotted in too early ends the drawing.** Draw just a head, and dot its eye. That's taken for the tap on the head, so there's no eye, a family of balls arrives, and the Pen becomes the Brush. The body that's drawn next doesn't appear. Undo is the cure, but a child who starts with the face will meet this at once.
- **A palm that lands first shuts out the finger or the stylus.** The line that's drawn while it rests is lost, and the palm leaves a dot. A touch on an animal that has no family yet is taken for its head. A real tablet may filter out some palms.
- **On a phone, a tap on the head has to be very still.** At 390×760, a finger that slides 7 pixels leaves a pen mark on the face and makes no family, though 5 is fine. At 568×320, 5 is too much. At 820×1100, even 12 is fine.
- **The young of a grazing animal stand on their chins.** Give the dog's box and legs a head of radius 150 at 1500,930, on a neck of two lines, 1250,600 1440,792 and 1250,760 1360,876. The walkers' heads are on the ground, and their feet are about 20 and 35 above it. An anteater with its snout to the ground does the same.
- **Markings outlive their part.** Give the dog an eye and a crayon smile, rub out its head, and draw and tap a new one at the other end. The old face floats in the air behind every relative, until it's rubbed out too.
- **Coloring in with the Brush slows the page.** With 30 scribbles of 200 dots, Walk fell from 38 frames a second to 10. With 200 it fell to 2, and each move of the Brush or the Eraser took a quarter to a third of a second. That was without a GPU.
- **Smaller things.** Turning the screen in the middle of a line adds a stretch that nobody drew. In high contrast mode, the twelve colors are blank circles.
