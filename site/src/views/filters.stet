import ../rules/topics { Topic }
import ../trip
import ./score { TopicIcon }

pub view Filters() {
  <div class="filters">
    <div class="page-width">
      <div class="topics" role="group" aria-label="What matters to you">
        for topic in Topic.all {
          <label>
            <input
              type="checkbox"
              checked={trip.ticked.has(topic)}
              on.change={trip.tick(topic, checked)}
            />
            <TopicIcon topic={topic}/>
            {topic.wish}
          </label>
        }
      </div>
    </div>
  </div>
}
