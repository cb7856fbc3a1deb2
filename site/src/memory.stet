// What the page remembers from one move to the next, but doesn't save.
import ./advice { News }
import ./rules/outline { Place }

data Memory { picked: Place? = none, news: News = News {} }

pub type Occasion =
  | patch_picked(Place)
  | time_passed(News)
  | grandma_refused
  | leaf_thinned(place: Place, is_any_splitting: Bool)
  | other_move
  | garden_replaced

// Each line has all that's remembered afterward. Whatever it leaves out is forgotten.
fn Memory.after(self, occasion: Occasion) -> Memory {
  cracks = @news.cracks
  match occasion {
    :patch_picked(place) => Memory { picked: place, news: @news }
    :time_passed(news) => Memory { news }
    :grandma_refused => Memory { picked: @picked, news: News { stay: :refused, cracks } }

    // The thinned patch stays in view to show what good it did, unless another needs saving.
    :leaf_thinned(place, false) => Memory { picked: place, news: News { cracks } }
    :leaf_thinned(_, true) => Memory { news: News { cracks } }
    :other_move => Memory { picked: @picked, news: News { cracks } }
    :garden_replaced => Memory {}
  }
}

var memory = Memory {}
pub live picked_patch = @memory.picked
pub live latest_news = @memory.news

pub fn note(occasion: Occasion) { @memory = @memory.after(occasion) }
