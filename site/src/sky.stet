// The sky, and everything that floats in it, from the lowest layer to the highest.
import page
import ./art/bridge { Jetty, Leader, Letter, LooseEnd, Pill, RopeBridge, bridge_tag }
import ./art/crowd { Crowd }
import ./art/handles { Band, Lasso, Pin, RingAndKnobs }
import ./art/island { Crag, Grass, Name, Settlement, bob_depth, name_label }
import ./art/sway { Halo, sway_tag }
import ./rules/reading { condition }
import ./state/camera
import ./state/deeds
import ./state/game
import ./state/hand
import ./state/labels
import ./state/ring
import ./state/wheel

// The sky's own handlers hear every press. The ring and the islands' parts have an empty one too,
// which makes the sky wait for the pointer to move before capturing it. Until then they keep their
// hover and their cursor.
pub view Sky() {
  task follow_size {
    await page.watch_rect("#sky", found => {
      if found is some(rect) { camera.resize(rect.width, rect.height) }
    })
  }

  task admire {
    run while game.is_moored

    deeds.admire_win()
  }

  <svg
    id="sky"
    viewBox={camera.view_box}
    role="group"
    aria-label="The sky"
    class.is-won={game.is_moored}
    class.is-holding={game.held is not none}
    class.is-over-grass={hand.is_over_grass}
    style.--zoom-out={1.0 / camera.scale}
    style.--legible={labels.enlargement}
    style.--bob-depth="{bob_depth}px"
    on.pointerdown={hand.press(event)}
    on.pointermove={hand.move(event)}
    on.pointerup={hand.lift(event)}
    on.pointercancel={hand.cancel(event)}
    on.wheel={wheel.turn(event)}
  >
    <g class="scenery"><Halos/></g>
    <Crags/>
    <g class="scenery"><Bands/><LooseEnds/></g>
    <Islands/>
    <g class="scenery"><Lassos/><Bridges/><Settlements/></g>
    <Jetties/>
    <g class="scenery"><Pins/><Leaders/><Names/></g>
    <g class="posts"><Posts/></g>
    <g class="scenery">
      <Tags/>
      if game.is_moored { <Crowd village={game.village} found={game.found}/> }
    </g>
    if ring.shown is some(shown) { <RingAndKnobs ring={shown} on.pointerdown={}/> }
  </svg>
}

// An island is drawn in several layers, and each of its parts goes in one of these. So they all bob
// together while nothing holds the island, and state/aim.stet can tell whose part a press is on.
view Part(island: Int, children: view()) {
  <g
    class="part"
    class.is-drifting={game.drifting.has(island)}
    style.animation-duration="{2300 + island * 170}ms"
    data-island={island}
    on.pointerdown={}
  >
    children()
  </g>
}

view Halos() {
  for cluster in game.swinging key cluster.islands[0] {
    <Halo cluster={cluster} village={game.village} found={game.found}/>
  }
}

view Crags() {
  for i, rock in game.found.rocks key i {
    <Part island={i}><Crag rock={rock}/></Part>
  }
}

// A band is shown for each bridge that doesn't fit yet, from the selected island or its group to an
// island outside.
view Bands() {
  island = game.selected else return
  aimed: List<Int> = if game.way == :group { game.members } else { [island] }

  for i, bridge in game.village.bridges key i {
    span = game.found.spans[i]
    starts_here = aimed.has(bridge.from.island)
    if starts_here != aimed.has(bridge.to.island) and span.tension != :taut {
      <Band index={i} bridge={bridge} center={if starts_here { span.to } else { span.from }}/>
    }
  }
}

view Lassos() {
  for island in game.members {
    <Lasso id="member-{island}" rock={game.found.rocks[island]}/>
  }
}

view LooseEnds() {
  for i, bridge in game.village.bridges key i {
    if game.found.spans[i].tension == :snapped {
      for end, post in [bridge.from, bridge.to] key end {
        <Part island={post.island}><LooseEnd post={post} pose={game.poses[post.island]}/></Part>
      }
    }
  }
}

view Islands() {
  for i in 0..game.village.islands.size {
    <g
      id="island-{i}"
      class="island"
      role="button"
      tabindex="0"
      aria-label="Pin {game.village.name_of(i)}"
      aria-pressed={game.layout.pins[i]}
      aria-description="The arrow keys move this island, and Q and E spin it."
      on.keyup={if event.key == "Tab" { deeds.pick_by_tab() }}
      on.keydown.enter={pin(i)}
      on.keydown.space.prevent={pin(i)}
    >
      <Part island={i}><Ground index={i}/></Part>
    </g>
  }

  // The selected island is drawn again, on top of any that it overlaps. Moving its element there
  // instead would lose the keyboard's focus.
  if game.selected is some(island) and game.found.overlapping.has(island) {
    <Part island={island}><Ground index={island}/></Part>
  }
}

fn pin(island: Int) {
  game.select(island)
  deeds.pin_by_key()
}

view Ground(index: Int) {
  <g
    class="ground turf-{game.village.islands[index].landmark.name}"
    class.is-selected={game.selected == index}
    class.is-overlapping={game.found.overlapping.has(index)}
  >
    <Grass
      rock={game.found.rocks[index]}
      pose={game.poses[index]}
      posts={game.village.posts_on(index)}
    />
  </g>
}

view Bridges() {
  for i, bridge in game.village.bridges key i {
    <RopeBridge index={i} bridge={bridge} span={game.found.spans[i]}/>
  }
}

view Settlements() {
  for i, island in game.village.islands key i {
    <Part island={i}>
      <Settlement island={island} pose={game.poses[i]} posts={game.village.posts_on(i)}/>
    </Part>
  }
}

view Jetties() {
  for i, bridge in game.village.bridges key i {
    for end, post in [bridge.from, bridge.to] key end {
      (pose, shift) = (game.poses[post.island], labels.shift_of(:letter(i, end)))
      <Part island={post.island}>
        <Jetty post={post} pose={pose}/>
        <Leader from={pose.place(post.tip)} shift={shift}/>
      </Part>
    }
  }
}

view Names() {
  for i, island in game.village.islands key i {
    (pose, shift) = (game.poses[i], labels.shift_of(:name(i)))
    <Part island={i}><Name island={island} pose={pose} shift={shift}/></Part>
  }
}

view Posts() {
  for i, bridge in game.village.bridges key i {
    for end, post in [bridge.from, bridge.to] key end {
      tip = game.poses[post.island].place(post.tip)
      shift = labels.shift_of(:letter(i, end))
      <Part island={post.island}><Letter index={i} tip={tip} shift={shift}/></Part>
    }
  }
}

view Pins() {
  for i, pose in game.poses key i {
    if game.layout.pins[i] { <Pin at={pose.middle()}/> }
  }
}

// These go under all the labels, so that none is struck through.
view Leaders() {
  for i, island in game.village.islands key i {
    <Leader from={name_label(island, game.poses[i]).middle} shift={labels.shift_of(:name(i))}/>
  }
  for i, bridge in game.village.bridges key i {
    tag = bridge_tag(bridge, game.found.spans[i]) else continue
    <Leader from={tag.at} shift={labels.shift_of(:tag(i))}/>
  }
}

view Tags() {
  for i, bridge in game.village.bridges key i {
    span = game.found.spans[i]
    tag = bridge_tag(bridge, span) else continue
    <Pill class="tag-{condition(span).name}" tag={tag} shift={labels.shift_of(:tag(i))}/>
  }
  for cluster in game.swinging key cluster.islands[0] {
    tag = sway_tag(cluster, game.found) else continue
    <Pill class="sway-tag" tag={tag} shift={labels.shift_of(:sway(cluster.islands[0]))}/>
  }
}
