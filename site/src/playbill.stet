// The row of scenes. One that's chosen goes in the address, so that Back and a reload keep to it.
import router
import widgets/tabs
import widgets/toasts

import ./progress
import ./rules/repertoire { find_scene, regulars, scenes }
import ./rules/scene { Scene }

// Someone who comes back starts at the first scene that they haven't played through.
var opening: Scene = scenes.first_where(it => progress.coins_for(it.id) == 0) else scenes[0]

live asked_for: Scene? = if router.query("scene") is some(id) { find_scene(id) } else { @opening }

pub live current: Scene = @asked_for else @opening

pub live next: Scene? = if regulars.find(@current) is some(at) {
  regulars.get(at + 1)
} else {
  none
}

// A friend's challenge is on the bill for as long as it's open.
live bill: List<Scene> = if regulars.has(@current) { regulars } else { regulars + [@current] }

task report_a_bad_link {
  run while @asked_for is none

  toasts.show("That link doesn't lead to a scene. Part of it may be missing.", kind: :warning)
}

pub fn open(chosen: Scene) { router.push("?scene={chosen.id}") }

pub view Playbill() {
  <tabs.Tabs
    id="scenes"
    class="playbill"
    aria-label="Scenes"
    items={@bill}
    selected={@current}
    on.select={open(value)}
  >
    view label(listed) { <Ticket listed={listed}/> }
  </tabs.Tabs>
}

view Ticket(listed: Scene) {
  live coins = progress.coins_for(listed.id)

  <span class="ticket" data-scene={listed.id} data-tip={listed.title}>
    if listed.is_free_play {
      <span class="name">"Free play"</span>
    } else {
      if scenes.find(listed) is some(at) {
        <span>"{at + 1}"</span>
      } else {
        <span class="name">"Challenge"</span>
      }
      <span class="sr-only">": {listed.title}, {@coins.with_noun("coin", "coins")}"</span>
      <span class="purse">
        for coin in 0..3 { <span class="coin" class.won={coin < @coins}></span> }
      </span>
    }
  </span>
}
