// A dialog around a form that keeps nothing until it's saved.
import router
import widgets/dialog

// A stray key, or a click outside, mustn't throw away a long list of names.
pub view DraftDialog(label: Str, noun: Str, is_edited: Bool, on.close, children: view()) {
  task guard_draft {
    run while is_edited

    await router.ask_before_leaving("Leave without saving this {noun}?")
  }

  action dismiss() {
    skip if running

    if is_edited {
      is_sure = await dialog.confirm(
        "Discard your changes?",
        accept: "Discard",
        decline: "Keep editing",
        is_destructive: true,
      )
      if not is_sure { return }
    }

    await on.close()
  }

  <dialog.AlertDialog aria-label={label} on.close={dismiss()}>children()</dialog.AlertDialog>
}
