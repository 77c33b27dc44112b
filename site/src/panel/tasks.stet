// The three things that can be suggested, as icons and as buttons.
import icons { Icon }
import ../game
import ../rules/routine { Task }
import ../rules/whale { Whale }
import ../words

pub view TaskIcon(task: Task) {
  match task {
    :babysit => <Icon name={icons.heart}/>
    :dive => <Icon name={icons.arrow_down}/>
    :rest => <Icon name={icons.moon}/>
  }
}

pub view SuggestButtons(whale: Whale) {
  <div class="suggest" role="group" aria-label="Suggest to {whale.name()}">
    for task in Task.all {
      <button
        class="small task-{task.name}"
        aria-label="{words.verb(task)}, {whale.name()}"
        aria-pressed={whale.routine[game.family.watch()].suggestion == task}
        on.click={game.toggle_now(whale.id, task)}
      >
        <TaskIcon task={task}/>
        {words.verb(task)}
      </button>
    }
  </div>
}
