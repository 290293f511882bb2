// Why a call was refused. A call that's refused changes nothing.
pub type Problem =
  | duplicate_node
  | unknown_source
  | unknown_target
  | duplicate_cluster(Text)
  | unknown_cluster(Text)
  | reserved_attribute(Text)

pub Problem is Shown {
  fn text(self) -> Text {
    match self {
      :duplicate_node => "the node is already in the diagram"
      :unknown_source => "the edge starts at a node that hasn't been added"
      :unknown_target => "the edge ends at a node that hasn't been added"
      :duplicate_cluster(name) => "there is already a cluster named \"{name}\""
      :unknown_cluster(name) => "there is no cluster named \"{name}\""
      :reserved_attribute(name) => "a style can't set \"{name}\", which the diagram sets itself"
    }
  }
}
