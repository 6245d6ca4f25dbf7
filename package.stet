stet 56 sha384:658c0ceddce032c2ec93ad0d6c2df790ca35b82e3f3ce2910de0543e517042ed50e513aa28f6096ac7d51be6bb79e9c1

// The sites that the page may load from or send to. It checks each address against this as it runs (stet doc NEEDS, Pages).
limits site
  may connect to self

  // Swapping the design has to end any drag, which would otherwise go on to edit the new one.
  only site/src/editor may use site/src/workbench.load
  only site/src/editor may use site/src/workbench.step_back
  only site/src/editor may use site/src/workbench.step_forward

  // This leaves no step to undo, so it's only for a design that was missed as the page opened.
  only site/src/visit may use site/src/workbench.start_from

ui site/
