// What builders say about how they built a file.

// Settings by name, such as "compiler" and "TZ". Builders choose the names.
pub type Environment = Map<Text, Text>
