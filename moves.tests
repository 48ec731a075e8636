fn message(error: CompileError) -> Text { "{error}" }

test message {
  :unreadable_motion("dash", 1) => "dash: can't read the motion at byte 1"
  :no_trigger("idle")           => "idle: a move has to end with a button or a tap of the stick"
  :too_many_steps("churn")      => "churn: a move has to fit in 64 lanes"
  :allowance_too_long("boom")   => "boom: an allowance can't be over 254 frames"
  :needs_banks(3)               => "these moves need a Reader<3>"
  :unfit_for_release("jab")     => "jab: on_release needs a motion and exactly one button"
}
