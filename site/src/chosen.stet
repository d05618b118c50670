// What's chosen for cutting patterns, and the fields that choose it.
import storage
import ./rules/choices { Centimeters, Choices, Tool, first_choices, largest_size, smallest_size }

live saved = storage.slot("pattern", first_choices)

pub live current: Choices = @saved.value

// A choice that isn't given stays as it was last saved, by any tab.
pub fn choose(size: Centimeters? = none, tool: Tool? = none, wants_holes: Bool? = none) {
  @saved.change(it => it = Choices {
    size: size else it.size,
    tool: tool else it.tool,
    wants_holes: wants_holes else it.wants_holes,
  })
}

pub view ChoiceFields() {
  <div class="choices">
    <label for="size">"Size"</label>
    <input
      id="size"
      type="range"
      min={smallest_size}
      max={largest_size}
      aria-valuetext="{@current.size} cm"
      value={Int(@current.size)}
      on.input={choose(size: Centimeters.of(value))}
    />
    <span class="size">"{@current.size} cm"</span>
    <label for="tool">"Tool"</label>
    <select id="tool" value={@current.tool} on.change={choose(tool: value)}>
      for tool in Tool.all { <option value={tool.name}>{tool.label}</option> }
    </select>
    <label class="holes">
      <input
        id="holes"
        type="checkbox"
        checked={@current.wants_holes}
        on.change={choose(wants_holes: checked)}
      />
      "Holes for thread"
    </label>
  </div>
}
