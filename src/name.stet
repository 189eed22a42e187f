// What a target, a test or a generator is called. It's only shown, so it needn't be unique.
pub type Name = Text where 1 <= it.size <= 80
