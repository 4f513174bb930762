// The village square, where the living tell their stories by day. Nothing checks that they're true.
import json { Json }
import time
import server/http { Created, Reply, Request, Response, SignedIn }
import server/verbs { Verbs }
import ./days
import ./games
import ./paging { Wanted }
import ./prose
import ./retries
import ./state { Story, StoryText }

pub fn add_routes(edit router: http.Router<Text>) {
  router.write("POST /games/:id/days/:number/stories", tell)
  router.read("GET /games/:id/days/:number/stories", list)
}

data NewStory is Json { text: StoryText }
data StoryView is Json { by: Text, at: Moment, text: Text }
data Listing is Json { stories: List<StoryView>, next: Text? }

fn view(story: Story) -> StoryView {
  StoryView { by: story.teller, at: story.at, text: story.text }
}

fn tell(caller: SignedIn<Text>, request: Request, id: Str, number: Int, new: NewStory) -> Response {
  prose.check_not_blank("text", new.text) catch refusal {
    return retries.refuse_unless_repeat(request, caller, refusal)
  }

  games.write(request, caller, id, (state, found, tx) => {
    teller = found.game.speaker(tx.user_id, number, tx.now)
    story = Story { teller, at: tx.now, text: new.text }
    state.stories.insert((found.id, number, tx.new_id()), story)
    state.check_daily_stories(teller, time.date(tx.now))
    Created(view(story)).respond()
  })
}

// Lists one day's stories, oldest first.
fn list(_: SignedIn<Text>, request: Request, id: Str, number: Int, wanted: Wanted) -> Listing {
  games.read(request, id, (state, game) => {
    days.check_has_begun(game, number)
    told = state.stories.all().under((id, number))
    page = told.page(wanted.from, wanted.limit, (_, story) => view(story))
    Listing { stories: page.items, next: page.next }
  })
}
