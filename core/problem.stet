// Why a call was refused. A call that's refused changes nothing.
pub type Problem =
  | duplicate_node
  | unknown_source
  | unknown_target
  | duplicate_cluster(Text)
  | unknown_cluster(Text)
  | duplicate_point(Text)
  | unknown_point(Text)
  | not_a_record_shape(Text)
  | reserved_attribute(Text)
  | no_suspects
  | unknown_suspect
  | negative_steps
  | negative_limit

pub Problem is Shown {
  fn text(self) -> Text {
    match self {
      :duplicate_node => "the node is already in the diagram"
      :unknown_source => "the edge starts at a node that hasn't been added"
      :unknown_target => "the edge ends at a node that hasn't been added"
      :duplicate_cluster(name) => "there is already a cluster named \"{name}\""
      :unknown_cluster(name) => "there is no cluster named \"{name}\""
      :duplicate_point(name) => "two fields have an attachment point named \"{name}\""
      :unknown_point(name) => "the node has no attachment point named \"{name}\""
      :not_a_record_shape(shape) => "fields need the shape record or Mrecord, and not \"{shape}\""
      :reserved_attribute(name) => "a style can't set \"{name}\", which the diagram sets itself"
      :no_suspects => "a view needs at least one suspect"
      :unknown_suspect => "a suspect is a node that hasn't been added"
      :negative_steps => "the number of steps can't be negative"
      :negative_limit => "the limit on nodes can't be negative"
    }
  }
}
