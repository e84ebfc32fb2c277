// Features by name and color, as they're shown beside a model.
import ../../src/features { Tag }

pub view FeatureTag(tag: Tag) { <span class="tag color-{tag.color}">{tag.name}</span> }

pub view FeatureTags(tags: List<Tag>) {
  <span class="tags">
    for tag in tags { <FeatureTag tag={tag}/> }
    if tags.is_empty() { <span class="muted">"No limited features"</span> }
  </span>
}
