# Skating the Buckled Plaza

A skateboarding game for the terminal. Tree roots have lifted a tiled plaza into fourteen humps, and
you cross it without pushing: stand up in each hollow, and crouch over each crest. Each time that you
finish, the roots grow a stage, and your old rhythm fits a little less.

    stet build
    tmp/main

It looks best with 256 colors and at least 80 columns by 24 rows.

| Key | |
|-|-|
| Enter | Roll in. After a finish, let the roots grow. |
| ↑ or w | Stand up. The strip under the plaza shows where. |
| ↓ or s | Crouch. Tap it, since a stance lasts until you change it. |
| Space | Jump, from a crouch. Aim for the far side of a hump. |
| ← → | Before a lap, choose any stage that you've reached, to beat its best time. |
| r, p, q | Ride the same stage again, pause, quit. |

The trace along the bottom shows your speed, and what each hump gave or took in km/h. ▲ and ▼ mark
the most of each. A good first lap takes about 23 seconds.

Best times are saved in `buckled-plaza/records.json`, under `$XDG_STATE_HOME` or `~/.local/state`.
Delete that file to take the roots back to the first stage.

## What's proved
- Unless your legs move against the ground, speed is only ever gained by losing height.
- A landing keeps no more than the motion along the surface, and all of that on a downward slope.
- After a jump that lands anywhere else, the board has no more speed and height together than it
  had before the jump.
- The ground doesn't change as a lap is ridden.
- A lap sets a time only by finishing. That's compared with the best on the stage that was ridden,
  and changes no other stage's.
- Adding or merging times never loses a best time or makes one slower.
- Of the gains in the trace, the ones picked as giving and taking the most are the largest and the
  smallest.

## What's only tested
That pumping gains speed in the right places and loses it in the wrong ones (only the sign of its
formula is proved), that the ground's slopes match its heights, that the roots grow slowly and spoil
an old rhythm, that a sample of stages up to the last can be crossed, and that the trace measures
each hump correctly. So are the keys, the screen, and saving, including through a crash or with
several copies at once. Overflow is checked at run time.

## The code
| In src/ | |
|-|-|
| units, plaza, skater | The ground at each stage, and the physics |
| lap, speed_trace | One timed ride, and its trace |
| records, record_file | Best times, and their file |
| app, view, main | The game's state, its keys and screens, and the terminal |
| scene, picture, chart, wording | Drawing |
