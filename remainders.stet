// Slepian-Wolf coding for sensors that read nearly the same thing but can't hear one another.

pub module
