import ./dog { Dog, Instincts, Training }

pub const middling = Instincts { width: 50, eye: 50, rush: 50 }

pub fn pup(instincts: Instincts = middling, training: Training = Training {}) -> Dog {
  Dog { year: 1, name: "Fly", coat: :black, instincts, training }
}
