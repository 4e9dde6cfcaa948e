// The lines' cards and the preview. A narrow window has room for one card, so it gets tabs.
import widgets/tabs
import ../names { line_letter }
import ../picture/warning { WarningBadge }
import ../rules/town { Town }
import ../search/culprit { blames_line }
import ../state/dead_end
import ../state/selection
import ./line_card { LineCard }
import ./preview_panel { PreviewPanel }

const wide = "(min-width: 901px)"

pub view Lines(town: Town) {
  var is_wide = Window.matches_media(wide)

  task follow_window {
    loop {
      await Window.wait_for(["resize"])
      @is_wide = Window.matches_media(wide)
    }
  }

  <div class="lines" class.tabbed={not @is_wide}>
    if @is_wide {
      for index in 0..town.lines.size { <LineCard town={town} index={index}/> }
    } else {
      <TabbedCard town={town}/>
    }
    <PreviewPanel town={town}/>
  </div>
}

view TabbedCard(town: Town) {
  <tabs.Tabs
    id="lines"
    class="chooser"
    aria-label="Lines"
    items={List.filled_by(town.lines.size, index => Size(index))}
    selected={selection.chosen}
    on.select={selection.choose(value)}
  >
    view label(index) {
      line = town.lines[index]
      <b
        class.express={line.is_express()}
        class.ready={town.would_move(index)}
        class.previewed={selection.previewed == index}
      >
        {line_letter(index)}
      </b>
      if blames_line(dead_end.culprit, index) {
        <WarningBadge/>
      } else {
        <small>"{line.top + 1}–{line.bottom + 1}"</small>
      }
    }
  </tabs.Tabs>
  <tabs.Panel id="lines" class="chosen">
    <LineCard key={selection.chosen} town={town} index={selection.chosen}/>
  </tabs.Panel>
}
