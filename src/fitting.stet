// A hat that the player is still choosing, and the step that the cursor is on.
import ./hat { Hat, Stretch, span }
import ./level { CookId, Level }

pub data Fitting { hat: Hat, cook: CookId = 0, step: u8 = 0 }

pub type Alteration =
  | choose_cook(CookId)
  | move_cursor(steps: Int)
  | extend  // Stretch the cook's hat as far as the cursor.
  | clear

pub fn Fitting.alter(edit self, level: Level, alteration: Alteration) {
  match alteration {
    :choose_cook(cook) => (@cook, @step) = (cook, 0)
    :move_cursor(steps) => if level.has_step(@cook, @step + steps) { @step = u8(@step + steps) }
    :extend => if level.has_step(@cook, @step) {
      @hat.stretches[@cook] = span(@hat.stretches[@cook], Stretch.between(@step, @step))
    }
    :clear => @hat.stretches[@cook] = none
  }
}
