" Shows the wrapper's opening messages, which vim's screen would otherwise cover. Like typing.vim,
" it's run by execute().

" A popup outlasts any redraw, and takes no key that was meant for the draft.
function HandoverPopUp(messages)
  if !has('popupwin')
    return 0
  endif
  let popup = popup_create(a:messages, {'pos': 'botleft', 'line': &lines - &cmdheight, 'col': 1, 'minwidth': &columns})
  call setwinvar(popup, '&linebreak', 1)
  call popup_move(popup, {'maxheight': &lines - &cmdheight})
  if popup_getpos(popup).scrollbar
    call popup_close(popup)
    return 0
  endif

  " It stays for 3 seconds whatever was typed ahead, and then until the cursor has moved.
  let cursor = getcurpos()
  call timer_start(3000, {-> getcurpos() == cursor ? popup_setoptions(popup, {'moved': 'any'}) : popup_close(popup)})
  return 1
endfunction

" If there's no popup, or they don't fit in one, vim pages through them and waits for a key.
function HandoverShow(messages, ...)
  if !HandoverPopUp(a:messages)
    let more = &more
    set more
    redraw
    echo join(a:messages, "\n")
    let &more = more
  endif
endfunction

autocmd handover VimEnter * call HandoverShow(split($HANDOVER_VIM_MESSAGES, "\n"))
