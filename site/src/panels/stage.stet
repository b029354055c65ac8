// The drawing that's being worked on, under a small copy of each of the others.
import icons { Icon }
import widgets/tabs
import ../drawings/doors { Doors }
import ../drawings/frame { Lettering }
import ../state/door_animation
import ../drawings/perspective/picture { Picture }
import ../drawings/plan { Plan }
import ../drawings/wall_view { WallView }
import ../rules/catalog { Tier }
import ../rules/survey { Survey }
import ../state/carrying
import ../state/commands
import ../state/design
import ../state/viewing { View }
import ./grips { Grips }
import ./sums { Sum }
import ../rules/kitchen { Kitchen }

pub view Stage() {
  <section class="stage" aria-label="Drawings">
    <tabs.Tabs
      id="views"
      class="views"
      aria-label="Views"
      items={viewing.views}
      selected={viewing.current}
      on.select={viewing.show(value)}
    >
      view label(shown) {
        <span class="thumbnail" aria-hidden="true">
          <Drawing shown={shown} survey={design.surveyed}/>
        </span>
        {title(shown)}
      }
    </tabs.Tabs>
    <tabs.Panel id="views" class="board">
      <div class="row board-tools">
        if viewing.current == :plan { <TierSwitch/> }
        if viewing.current == :perspective {
          <label class="turn">
            "Walk round"
            <input
              type="range"
              min="-40"
              max="40"
              value={viewing.turn}
              on.input={viewing.turn_to(value)}
            />
          </label>
        }
        <button class="primary end" on.click={door_animation.toggle()}>
          <Icon name={if door_animation.are_open { icons.door_closed } else { icons.door_open }}/>
          if door_animation.are_open { "Shut every door" } else { "Open every door" }
        </button>
      </div>
      <div id="drawing" on.keydown={commands.press(event, commands.in_drawing)}>
        <Drawing
          shown={viewing.current}
          survey={carrying.shown}
          doors={door_animation.doors}
          turn={viewing.turn}
          lettering={viewing.lettering}
        >
          <Grips/>
        </Drawing>
      </div>
      <Sums kitchen={carrying.shown.kitchen}/>
    </tabs.Panel>
  </section>
}

fn title(shown: View) -> Text {
  match shown {
    :plan => "Plan"
    :perspective => "3D"
    :wall(side) => side.label
  }
}

view Drawing(
  shown: View,
  survey: Survey,
  doors: Doors = Doors {},
  turn: Int = 0,
  lettering: Lettering = :normal,
  children: view(),
) {
  match shown {
    :perspective => <Picture survey={survey} turn={turn} doors={doors}/>
    :plan => <Plan survey={survey} tier={viewing.tier} doors={doors} lettering={lettering}>
      children()
    </Plan>
    :wall(side) => <WallView survey={survey} side={side} doors={doors} lettering={lettering}>
      children()
    </WallView>
  }
}

view TierSwitch() {
  <div class="segmented" role="group" aria-label="Row to show">
    for tier in Tier.all {
      <button aria-pressed={viewing.tier == tier} on.click={viewing.show_tier(tier)}>
        {tier.label}
      </button>
    }
  </div>
}

view Sums(kitchen: Kitchen) {
  <dl class="sums">
    if viewing.current is :wall(side) {
      for tier in Tier.all.reversed() {
        <Sum kitchen={kitchen} side={side} tier={tier} label={tier.label}/>
      }
    } else {
      for side in kitchen.room.shape.sides {
        <Sum kitchen={kitchen} side={side} tier={viewing.tier} label={side.label}/>
      }
    }
  </dl>
}
