/* It goes under the whole row of buttons. */
label { order: 1; width: 100% }
textarea { max-height: 9rem; word-break: break-all }
