// The tools, above the map.
import icons { Icon }
import ./state/tools { Tool }

pub view Toolbar() {
  <div class="tools" role="group" aria-label="Tools">
    for tool in Tool.all {
      <button class="ghost" aria-pressed={tools.tool == tool} on.click={tools.choose(tool)}>
        <ToolIcon tool={tool}/>
        {tool.label}
      </button>
    }
  </div>
}

view ToolIcon(tool: Tool) {
  match tool {
    :select => <Icon name={icons.mouse_pointer_2}/>
    :pallet => <Icon name={icons.grid_2x2}/>
    :block => <Icon name={icons.trees}/>
    :gravel | :dirt => <span class="swatch {tool.name}"></span>
    :gate => <Icon name={icons.fence}/>
    :house => <Icon name={icons.house}/>
  }
}
