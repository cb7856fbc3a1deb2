// How to play.
import widgets/dialog
import widgets/shortcuts
import ./keys { commands }

pub view Help(on.close) {
  <dialog.Dialog class="book" aria-label="How to play" on.close={on.close()}>
    <h2 tabindex="-1" autofocus>"How to grow an enormous turnip"</h2>
    <p>
      "Each leaf sends sugar to one patch of the outline, and the skin there has to keep pace. "
      "The ring shows how strained each patch will be by tonight. "
      <strong>"Above 100% it splits, and at 100% or less it never does."</strong>
      " A crack leaks for the rest of the summer. You have time for two chores a day."
    </p>
    <dl class="lessons">
      <dt>"Water"</dt>
      <dd>
        "Wet soil swells the turnip, and drought stiffens its skin. "
        "Keep it steady, because dry roots gulp a sudden soaking."
      </dd>
      <dt>"Shade"</dt>
      <dd>
        "Sun turns bare skin to brown cork, which hardly stretches. "
        "A parasol lets one side soften, but its leaves make less sugar."
      </dd>
      <dt>"Heap"</dt>
      <dd>
        "Soil keeps the sun off a cheek, and then a shoulder, and costs no sugar. "
        "A downpour washes one heap off each side."
      </dd>
      <dt>"Thin"</dt>
      <dd>
        "Cutting a leaf eases its patch at once. "
        "The leaf grows back in ten days, and the clipping feeds the sister plant."
      </dd>
      <dt>"Sister"</dt>
      <dd>"She ripens on each day that she isn't thirsty. Her pods improve next year's seed."</dd>
      <dt>"Grandma"</dt>
      <dd>
        "Ask her, and she minds the garden for up to seven days, counting today. "
        "Each morning, as far as the two chores go, she waters the sister if she's thirsty, "
        "and then the turnip, once, if Soil water is below 80%. Her days can't be undone. "
        "She goes home early rather than open a crack that you weren't warned of, "
        "but she won't save a patch that's shown splitting when you ask."
      </dd>
      <dt>"Rivals"</dt>
      <dd>
        "Ivan, Vera and the Colonel grow turnips by your rules, with your weather and leaves, "
        "and their seed gets better each year, up to grade 9. "
        "Look over the fence to see how they're doing, and learn from yesterday's chores. "
        "From day 37 they hide behind screens, and they grow for all 42 days even if you don't."
      </dd>
      <dt>"Show"</dt>
      <dd>
        "Once your turnip is out, all four are judged. "
        <strong>"A score is the kilos, less 5% of them for each crack."</strong>
        " Places go by score, and then by fewer cracks, and turnips still level share a place. "
        "The top three win First, Second and Third prize, but a winner is County champion "
        "from a score of 1,000, and The stuff of legend from 1,800. "
        "Fourth is Highly commended from 150."
      </dd>
    </dl>
    <shortcuts.Sheet commands={commands}/>
    <footer><button class="primary" on.click={on.close()}>"Back to the garden"</button></footer>
  </dialog.Dialog>
}
