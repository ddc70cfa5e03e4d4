// The row of scenes. The one that's open is in the address, so that Back and a reload keep to it.
import router
import widgets/tabs

import ./progress
import ./rules/repertoire { scenes }
import ./rules/scene { Scene }

// Someone who comes back starts at the first scene that they haven't played through.
var opening: Scene = scenes.first_where(it => progress.coins_for(it.id) == 0) else scenes[0]

pub live current: Scene = scenes.first_where(it => router.query("scene") == it.id) else @opening

pub live next: Scene? = if scenes.find(@current) is some(at) { scenes.get(at + 1) } else { none }

pub fn open(chosen: Scene) { router.push("?scene={chosen.id}") }

pub view Playbill() {
  <tabs.Tabs
    id="scenes"
    class="playbill"
    aria-label="Scenes"
    items={scenes}
    selected={@current}
    on.select={open(value)}
  >
    view label(listed) { <Ticket listed={listed}/> }
  </tabs.Tabs>
}

view Ticket(listed: Scene) {
  live coins = progress.coins_for(listed.id)

  <span class="ticket" data-scene={listed.id} data-tip={listed.title}>
    <span>"{(scenes.find(listed) else 0) + 1}"</span>
    <span class="sr-only">": {listed.title}, {@coins.with_noun("coin", "coins")}"</span>
    <span class="purse">
      for coin in 0..3 { <span class="coin" class.won={coin < @coins}></span> }
    </span>
  </span>
}
