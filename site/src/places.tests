// Generated play in two tabs, among the workshop, a numbered street and friends' streets, beside a
// plain model. All have street 1's umbrella, so any draft or win would fit in the wrong one.
import test_tabs { BrowserTab, css, open_tab, role, wait }
import ./page_helpers { corners, heading, points_of, postman }
import ./samples {
  dog_and_duck, dog_and_duck_link, moved_postman_link, numbered_link, with_linked_frame,
}

with test_tabs

type Where = numbered | workshop | dog_and_duck | moved_postman

type Step =
  | go(Where)
  | raise_corner
  | win
  | move_postman
  | copy_in
  | forget_newest
  | reload
  | switch_tab

type Steps = List<Step> where it.size <= 12

// A frame is known by its first corner's height.
data Kept { postman: Int, draft: Int = 6640, win: Int? = none }

fn fresh(at: Where) -> Kept {
  Kept { postman: if at == :moved_postman { 17_350 } else { 16_750 } }
}

table link_with(at: Where, frame: Str) -> Text {
  :dog_and_duck  | _ => with_linked_frame(dog_and_duck_link, frame)
  :moved_postman | _ => with_linked_frame(moved_postman_link, frame)
  _              | _ => numbered_link(1, frame)
}

table eyebrow(at: Where) -> Str {
  :numbered => "Street 1"
  :workshop => "Workshop"
  _         => "A friend's street"
}

// The height of the first corner of the winning umbrella on a card, if it has one.
fn win_on(tab: BrowserTab, card: Str) -> Int? {
  cloth = "{card} .cloth.depth-0"
  if tab.count(css(cloth)) == 0 { none } else { points_of(tab, cloth)[1].y }
}

test "whatever the player does in two tabs, each street keeps its own pieces, draft and win" (
  steps: Steps,
) {
  set_time_limit(120s)
  tabs = [open_tab(dog_and_duck_link), open_tab(moved_postman_link)]
  var kept = Map.of(Where.all, at => (at, fresh(at))), copied = fresh(:workshop)
  var friends: List<Where> = [:moved_postman, :dog_and_duck]
  var places: List<Where> = [:dog_and_duck, :moved_postman]
  var active = 0, copied_name = "First Drops"
  for step in steps {
    if step == :switch_tab { active = 1 - active }
    (tab, here) = (tabs[active], copy places[active])
    tab.set_frame_rate(2)
    match step {
      :go(there) => {
        match there {
          :numbered => if here != there { tab.click("Next street") }
          :workshop => if here != there { tab.click("Build a street") }
          else => {
            tab.visit(link_with(there, ""))
            if not friends.has(there) { friends.insert(0, there) }
          }
        }

        places[active] = there
      }
      :raise_corner => {
        tab.press_in("Corner 1", "up")
        kept.get_or_insert(here, fresh(here)).draft += 80
      }
      :win => if here != :workshop {
        // One nudge makes this winning frame the player's own.
        tab.visit(link_with(here, "4_160.330_820.360"))
        tab.set_frame_rate(2)
        tab.press_in("Corner 1", "up")
        tab.press("o")
        wait(5s)
        kept[here] = Kept { ..fresh(here), draft: 7520, win: 7520 }
      }
      :move_postman => if here == :workshop {
        tab.press_in(role(:button, "Postman"), "left")
        kept.get_or_insert(here, fresh(here)).postman -= 100
      }
      :copy_in => if here != :workshop {
        incoming = Kept { ..(kept.get(here) else fresh(here)), win: none }
        name = heading(tab)[1]
        is_new = kept.get(:workshop) != incoming or name != copied_name
        tab.click("Copy to the workshop")
        is_asked = is_new and kept.get(:workshop) != copied
        expect tab.is_visible("Replace") == is_asked
        if is_asked { tab.click("Replace") }
        if is_new { copied = incoming }
        copied_name = name
        kept[:workshop] = incoming
        places[active] = :workshop
      }
      :forget_newest => if not friends.is_empty() {
        for target in ["All streets", css(".friends:first-child .ghost"), "Forget it", "Close"] {
          tab.click(target)
        }

        gone = friends.remove(0)
        kept[gone] = fresh(gone)
        places = places.map(at => if at == gone { :numbered } else { at })
      }
      :reload => tab.reload()
      :switch_tab => {}
    }

    for i, shown in tabs {
      expected = kept.get(places[i]) else panic("every place is in the model")
      expect heading(shown)[0] == eyebrow(places[i]) and corners(shown)[0].y == expected.draft
      expect postman(shown) == "translate({expected.postman} 0) scale(10)"
    }
  }

  tab = tabs[0]
  tab.click("All streets")
  expect tab.count(css(".friends")) == friends.size
  for i, at in friends {
    expect win_on(tab, ".friends:nth-child({i + 1})") == kept.get(at)?.win
  }

  expect win_on(tab, ".cards > .street") == kept.get(:numbered)?.win
}
