// The row of tools, and the line above it that says what the chosen one would do.
import icons { Icon }
import ./cursor
import ./hand
import ./line
import ./rules/building { Tool }

pub table title_of(tool: Tool?) -> Str {
  some(:melt)     => "Melt"
  some(:door)     => "Door"
  some(:nursery)  => "Nursery"
  some(:farm)     => "Farm"
  some(:window)   => "Window"
  some(:refreeze) => "Refreeze"
  some(:hearth)   => "Hearth"
  none            => "Look"
}

table purpose_of(tool: Tool?) -> Str {
  some(:melt)     => "Melt the ice beside a chamber. It costs more the higher you go."
  some(:door)     => "A door lets people through, and keeps the pressure on each side apart."
  some(:nursery)  => "Parents lay in the highest nursery that they can reach."
  some(:farm)     => "A farm feeds 2 who hatch at its level, or 4 if it’s beside salt."
  some(:window)   => "A window goes in the very top row."
  some(:refreeze) => "Let a chamber or a fitting freeze solid again. You get nothing back."
  some(:hearth)   => "A hearth is lit while its neighborhood has a nursery, a farm and its level’s wish."
  none            => "Point at a place to see what’s there, and who."
}

// These are in the order of their keys.
pub const tools: List<Tool?> = [:melt, :door, :nursery, :farm, :window, :refreeze, none, :hearth]

pub view Dock() {
  <div class="dock">
    if line.message is some(said) {
      <p class="report verdict-{said.verdict.name}" class.caution={said.is_warning} role="status">
        <span>
          if said.is_warning { <Icon name={icons.triangle_alert}/> }
          {said.sentence}
        </span>
      </p>
    } else {
      <p class="report" role="status"><span>{purpose_of(cursor.tool)}</span></p>
    }
    <div class="tools" role="group" aria-label="Tools">
      for index, tool in tools key index { <ToolButton tool={tool}/> }
      <button class="take-back plain" on.click={hand.take_back()}>
        <Icon name={icons.undo_2}/>
        <span>"Take back"</span>
      </button>
    </div>
  </div>
}

view ToolButton(tool: Tool?) {
  <button
    class="tool plain"
    aria-label={title_of(tool)}
    aria-pressed={cursor.tool == tool}
    on.click={hand.choose(tool)}
  >
    match tool {
      some(:melt) => <Icon name={icons.flame}/>
      some(:door) => <Icon name={icons.aperture}/>
      some(:nursery) => <Icon name={icons.egg}/>
      some(:farm) => <Icon name={icons.sprout}/>
      some(:window) => <Icon name={icons.telescope}/>
      some(:refreeze) => <Icon name={icons.snowflake}/>
      some(:hearth) => <Icon name={icons.flame_kindling}/>
      none => <Icon name={icons.eye}/>
    }
    <span>{title_of(tool)}</span>
    <small>{price_of(tool)}</small>
  </button>
}

// These are the least that each can cost.
fn price_of(tool: Tool?) -> Text {
  held = tool else return "free"
  if held == :refreeze { return "free" }
  "{if held == :melt { building.melting_cost(8) } else { held.price }}+"
}
