// The state of the interface. There are no ports here.
import ./passage { Passage }

pub data App { title: Text, passage: Passage }
